AAAAAAABBBBBBBCCCCCAAAAAAABBBBBBB
BBBBBBBCCCCCCCAAAAABBBBBBBCCCCCCC
CCCCCCCAAAAAAABBBBBCCCCCCCAAAAAAA
