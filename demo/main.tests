import system { FakeLog, FakeStdout }

const expected = """
  ╭─────╮
  │ Hi! │
  ╰╮ ╭──╯
   │/
  ╭───────────────────────────╮
  │ Drawn once,               │
  │ and needed at every size. │
  ╰────╮ ╭────────────────────╯
       │/
  ╭──────────────────────╮
  │ The tail follows me. │
  ╰───╮ ╭────────────────╯
      │/
      @
  ╭──────────────────────╮
  │ The tail follows me. │
  ╰────────────────╮ ╭───╯
                   │/
                   @
  ╭──────────────────────╮
  │ The tail follows me. │
  ╰───────────────────╮ ╭╯
                      │/
                                  @
  ╔═╗                     ╭─◆─╮                     ╔═╗
  ╚═╬═══<>══<>══<>══<>════╯   ╰═══<>══<>══<>══<>════╬═╝
    ║                                               ║
    ◇                                               ◇
    ║                                               ║
    ◇                                               ◇
    ║                                               ║
    ║                                               ║
  ╔═╬═══<>══<>══<>══<>═════╡§╞════<>══<>══<>══<>════╬═╗
  ╚═╝                                               ╚═╝
  ╔═╗          ╭─◆─╮          ╔═╗
  ╚═╬══<>══<>══╯   ╰══<>══<>══╬═╝
    ║                         ║
    ◇                         ◇
    ║                         ║
  ╔═╬══<>══<>═══╡§╞═══<>══<>══╬═╗
  ╚═╝                         ╚═╝
  ╔═╗              ╔═╗
  ╚═╬══<>═════<>═══╬═╝
    ║              ║
  ╔═╬══<>═════<>═══╬═╗
  ╚═╝              ╚═╝
  """

test "the demo draws two bubbles, three aimed ones and three certificates" {
  var stdout = FakeStdout.new()
  code = with Console = edit stdout, Log = FakeLog.new() { main() }
  expect code == 0
  expect stdout.out.utf8_lossy() == "{expected}\n"
}
