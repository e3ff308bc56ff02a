# Project Summary
Avian influenza (AI) reaches farms before it reaches the news. We will test wild birds for AI by
polymerase chain reaction (PCR), and share the DNA of each PCR product with the USDA.
