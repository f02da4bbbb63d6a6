// Renders a scrolling news ticker, as a color picture and a matching transparency picture.

pub module
