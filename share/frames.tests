pub fn span(first: Int, last: Int) -> Span { Span { first, last } }

expect span(10, 12).length() == 3 and span(7, 7).length() == 1
expect span(10, 12).label() == "10–12" and span(7, 7).label() == "7"
