# Exam Disruption Tally
Collects heartbeats from online exam devices, and measures the working time that each candidate lost.
