AAAAAAAAAAAAAAAAAAAAAAAAAAAAABBBBBBBBBBBCCCCCCCCCCCCCCAAAAAAAAAAAAAABBBBBBBBBBBBBBBBBBBBBBBBBBBBBCCCCCCCCCCCAAAAAAAAAAAAAAAAAAAAAAAAAAAAABBBBBBBBBBBBBBBCCCCCCCCCCCCCCAAAAAAAAAAAAAABBBBBBBBBBBCCCCCCCCCCCAAAAAAAAAAAAAABBBBBBBBBBBCCCCCCCCCCCCCCCAAAAAAAAAAAAAABBBBBBBBBBBCCCCCCCCCCCAAAAAAAAAAAAAAABBBBBBBBBBBCCCCCCCCCCCCCCCAAAAAAAAAAAAAAABBBBBBBBBBBCCCCCCCCCCCCCCCCCCCCCCCCCCCCCAAAAAAAAAAAAAAABBBBBBBBBBBCCCCCCCCCCCCCCCCCCCCCCCCCCCCCAAAAAAAAAAAAAAAAAAAAAAAAAAAAABBBBBBBBBBBCCCCCCCCCCC
BBBBBBBBBBBBBBBBBBBBBBBBBBBBBCCCCCCCCCCCAAAAAAAAAAAAAABBBBBBBBBBBBBBCCCCCCCCCCCCCCCCCCCCCCCCCCCCCAAAAAAAAAAABBBBBBBBBBBBBBBBBBBBBBBBBBBBBCCCCCCCCCCCCCCCAAAAAAAAAAAAAABBBBBBBBBBBBBBCCCCCCCCCCCAAAAAAAAAAABBBBBBBBBBBBBBCCCCCCCCCCCAAAAAAAAAAAAAAABBBBBBBBBBBBBBCCCCCCCCCCCAAAAAAAAAAABBBBBBBBBBBBBBBCCCCCCCCCCCAAAAAAAAAAAAAAABBBBBBBBBBBBBBBCCCCCCCCCCCAAAAAAAAAAAAAAAAAAAAAAAAAAAAABBBBBBBBBBBBBBBCCCCCCCCCCCAAAAAAAAAAAAAAAAAAAAAAAAAAAAABBBBBBBBBBBBBBBBBBBBBBBBBBBBBCCCCCCCCCCCAAAAAAAAAAA
CCCCCCCCCCCCCCCCCCCCCCCCCCCCCAAAAAAAAAAABBBBBBBBBBBBBBCCCCCCCCCCCCCCAAAAAAAAAAAAAAAAAAAAAAAAAAAAABBBBBBBBBBBCCCCCCCCCCCCCCCCCCCCCCCCCCCCCAAAAAAAAAAAAAAABBBBBBBBBBBBBBCCCCCCCCCCCCCCAAAAAAAAAAABBBBBBBBBBBCCCCCCCCCCCCCCAAAAAAAAAAABBBBBBBBBBBBBBBCCCCCCCCCCCCCCAAAAAAAAAAABBBBBBBBBBBCCCCCCCCCCCCCCCAAAAAAAAAAABBBBBBBBBBBBBBBCCCCCCCCCCCCCCCAAAAAAAAAAABBBBBBBBBBBBBBBBBBBBBBBBBBBBBCCCCCCCCCCCCCCCAAAAAAAAAAABBBBBBBBBBBBBBBBBBBBBBBBBBBBBCCCCCCCCCCCCCCCCCCCCCCCCCCCCCAAAAAAAAAAABBBBBBBBBBB
