# Hours of Music Without Drift

A UDP server that plays long recordings through several speakers, and keeps them together.
