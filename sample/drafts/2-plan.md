# Research Plan
Two PIs will lead the work. One of the principal investigators (PIs) will run the PCR lab, and the
other will use artificial intelligence (AI) to forecast outbreaks from PCR results.
