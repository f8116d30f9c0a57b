AAAAABBBBBCCCCCAAAAABBBBBCCCCCCAAAAABBBBBCCCCCAAAAAABBBBBCCCCCAAAAAABBBBBBCCCCCCAAAAAABBBBBCCCCCAAAAABBBBBCCCCCCAAAAAABBBBBBCCCCCAAAAAA
BBBBBCCCCCAAAAABBBBBCCCCCAAAAAABBBBBCCCCCAAAAABBBBBBCCCCCAAAAABBBBBBCCCCCCAAAAAABBBBBBCCCCCAAAAABBBBBCCCCCAAAAAABBBBBBCCCCCCAAAAABBBBBB
CCCCCAAAAABBBBBCCCCCAAAAABBBBBBCCCCCAAAAABBBBBCCCCCCAAAAABBBBBCCCCCCAAAAAABBBBBBCCCCCCAAAAABBBBBCCCCCAAAAABBBBBBCCCCCCAAAAAABBBBBCCCCCC
