AAAAABBBBBBBBBCCCAAAAABBBBBBBCCCCC
BBBBBCCCCCCCCCAAABBBBBCCCCCCCAAAAA
CCCCCAAAAAAAAABBBCCCCCAAAAAAABBBBB
