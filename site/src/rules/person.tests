expect parse_birth_year(" 1994 ") == 1994
expect parse_birth_year("94") is none
expect parse_birth_year("-1994") is none
expect parse_birth_year("19940") is none
