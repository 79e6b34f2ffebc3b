# Pipeline Backpressure Simulator

An HTTP service that simulates bounded stage queues with high and low watermarks. SPEC.md describes
it, and NOTES.md lists the rules that it keeps.
