# The long forms that we've agreed on
AI = avian influenza
CDC = Centers for Disease Control and Prevention
PI = principal investigator | project investigator
