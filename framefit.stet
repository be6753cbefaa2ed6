// Fits a decorated frame, such as a button, a speech bubble or a certificate's border, to any size.

pub module
