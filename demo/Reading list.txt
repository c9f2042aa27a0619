- Ebbinghaus (1885) measured [[Memory#Forgetting|forgetting]] on himself.
- Cowan (2001) revised the size of working memory downward.
- Find a recent review of [[Sleep]] and memory.
