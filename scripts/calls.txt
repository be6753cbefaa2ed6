new               _ = bubble.min_width()
min_height        _ = bubble.min_height()
artwork           _ = bubble.artwork()
with_tip          _ = bubble.with_tip("tail", number)
fit               _ = bubble.fit(area)
fit_aimed         _ = bubble.fit_aimed(area, aims)
surround          _ = bubble.surround(area)
surround_aimed    _ = bubble.surround_aimed(area, aims)
surround_within   _ = bubble.surround_within(area, Rect { ..area, width: 320, height: 240 }, aims)
pieces            _ = bubble.fit(area).pieces()
piece_count       _ = bubble.fit(area).piece_count()
each_piece        var pieces = List<framefit.Piece>()
each_piece        bubble.fit(area).each_piece(piece => pieces.push(piece))
helpers           _ = (framefit.Insets.all(number), area.is_in_range(), framefit.Band.fixed(number).length())
