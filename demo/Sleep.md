## Slow waves
The first half of the night is rich in slow waves. They seem to drive
[[Memory#Consolidation|consolidation]], by replaying the day.

## Naps
A short nap restores working memory. A longer one helps memory for facts.
