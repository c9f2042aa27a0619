Working memory holds about four things at once. It's the part of [[Memory]] that's in use right now.

It suffers badly after a night without sleep.
