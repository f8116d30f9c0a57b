AAABBBBBBBBBCCCCCAAABBBBBBB
BBBCCCCCCCCCAAAAABBBCCCCCCC
CCCAAAAAAAAABBBBBCCCAAAAAAA
