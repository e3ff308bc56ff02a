# Research Plan
Two PIs will lead the work. One of the principal investigators (PIs) will run the PCR lab, and the
other will use artificial intelligence (AI) to forecast outbreaks from PCR results.
We will alert the Centers for Disease Control and Prevention (CDC), and follow CDC advice.

# References
1. Webster RG. Evolution and ecology of influenza A viruses. 1992.
