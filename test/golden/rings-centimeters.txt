AAABBCCCAABBCCAAABBCCAAABBBCCCAABBCCCAABBCCAAABBCCCAABBCCCAAABBCCAABBCCAAABBCCCAAA
BBBCCAAABBCCAABBBCCAABBBCCCAAABBCCAAABBCCAABBBCCAAABBCCAAABBBCCAABBCCAABBBCCAAABBB
CCCAABBBCCAABBCCCAABBCCCAAABBBCCAABBBCCAABBCCCAABBBCCAABBBCCCAABBCCAABBCCCAABBBCCC
