How we take in, keep and get back what we learn.

## Consolidation
New memories become stable over hours or days, mostly during [[Sleep#Slow waves|deep sleep]].

## Forgetting
Most of what's lost goes in the first day. [[Spaced practice]] slows that down.
