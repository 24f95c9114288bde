Friday 8 January. The Ndèye Fatou left Kayar at 5, on a calm sea.

Fuel equals forty liters times the pump price => paid by Awa
ice = 6 crates at ice price =>

Moussa found the shoal near noon, and they were home by dark.

sardinella = 23 crates × crate weight =>
sales = sardinella × sardinella price + 12.5 kg × thiof price =>
proceeds = sales - fuel - ice - dues =>

Divide the proceeds by the agreed shares =>
Divide crew pay by 2 for Moussa, 1 for Ibou and 1 for Cheikh =>

dues = round(2% of sales) =>

Ibou owes 25 000 F => for rice
Cheikh owes 5 L × pump price =>
Settle up =>
