Prices agreed by the cooperative on 3 January.

pump price = 990 francs per liter
ice price = 1 500 francs per crate
sardinella price = 425 francs per kg
thiof price = 4 500 francs per kg
crate weight = 25 kg per crate  # for sardinella

agreed shares = 60% for the crew, 25% for the boat and 15% for the engine
repayment limit = 50%
