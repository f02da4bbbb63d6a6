# ticker
A Stet package that renders a scrolling news ticker, as a color picture and a matching transparency picture.
