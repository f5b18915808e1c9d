expect parse(each("", "  ", "h", "HOLD")) == :play(:hold)
expect parse(each("5", " 5\t", "b 5", "Burst  5")) == :play(:burst(:large))
expect parse("2") == :play(:burst(:small)) and parse("3") == :play(:burst(:medium))
expect parse(each("?", "help")) == :help
expect parse(each("q", "quit")) == :quit
expect parse(each("4", "-5", "55", "2 3", "burst", "hold 5", "99999999999999999999", "é")) is none
expect parse([0xff]) is none
