// Any of these could belong to anyone, so a stranger's looks give nothing away.
pub const names: List<Text> = [
  "Ade Okafor", "Alex Pomfret", "Ariel Katz", "Billie Marsh", "Blair Tuppence", "Cam Delacroix",
  "Charlie Finch", "Dana Haddad", "Drew Mulberry", "Eden Zhou", "Evelyn Crumb", "Frankie Russo",
  "Gale Winterby", "Harper Singh", "Hilary Plum", "Indigo Boateng", "Jamie Quill", "Jocelyn Wick",
  "Kiran Mehta", "Kit Sandoval", "Lee Baptiste", "Lou Pickering", "Mika Virtanen", "Morgan Pugh",
  "Nico Ferreira", "Noor Rahimi", "Ollie Thistle", "Pat Gallagher", "Pip Larkspur", "Quinn Abara",
  "Remy Toussaint", "Robin Figgis", "Sam Novak", "Sasha Petrenko", "Tam Nguyen", "Toni Bellwether",
  "Val Lindqvist", "Wren Appleby", "Yuki Hayashi", "Ziggy Moss",
]
