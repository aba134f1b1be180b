# maxplus
Timing matrices for processes in which each event waits for the slowest of the things before it.
