// What a stranger says to give each hint. A clue's remark has to suit both of its facts, and an
// answer just the one.
import ../rules/cards { Fact }
import ../rules/hints { Clue, Hint }

// Passing a different `variation` for each stranger keeps a joke from being told twice running.
pub fn remark(hint: Hint, variation: Int) -> Str {
  match hint {
    :clear(clue) | :half_heard(clue) => wordings(clue)[variation.floor_mod(3)]
    :answer(fact) => answers(fact)[variation.floor_mod(3)]
  }
}

fn wordings(clue: Clue) -> [Str; 3] {
  match clue {
    :drill => [
      "I do love the sound of my drill in the morning.",
      "Most of my job is filling holes, really.",
      "I told my client: it’s rotten, it’ll have to come out.",
    ]
    :applause => [
      "I start each shift with “Good evening, ladies and gentlemen.”",
      "People clap when I finish work. And I get a hat.",
      "At work I keep people up in the air, with no wires.",
    ]
    :armrests => [
      "Half my customers grip the armrests.",
      "Where I work, the seats recline and nobody relaxes.",
      "Nobody gets to me at work without an X-ray first.",
    ]
    :saw => [
      "I sawed something in half at work today.",
      "I’m working on a cabinet with a secret panel.",
      "People pay to see what I can do with a deck.",
    ]
    :assistant => [
      "You won’t believe what I pulled out of a man’s head today.",
      "At work it’s all done with mirrors and an assistant.",
      "I tell them: hold still, you won’t feel a thing. And it’s gone!",
    ]
    :plane => [
      "I’ve worked with the same plane for eleven years.",
      "Tuesday’s job was one very tricky landing.",
      "I finished two flights at work today.",
    ]
    :fur => [
      "Do excuse the fur on my jacket.",
      "I came home to paw prints all over the duvet.",
      "My pet had a litter in the laundry basket.",
    ]
    :eggs => [
      "My pet will outlive me. She’s in the will.",
      "We called him Gerald, and then he laid an egg.",
      "My pet is greenish, and nearly fifty.",
    ]
    :noise => [
      "My pet shouts at the postman.",
      "I taught my pet to speak. The neighbors are furious.",
      "My pet does tricks for crackers. Loudly.",
    ]
    :basking => [
      "My pet lies in the sun all day and ignores me.",
      "My pet found a cardboard box and slept till spring.",
      "My pet has never once come when called.",
    ]
    :digging => [
      "My pet has dug up the lawn again.",
      "My pet tunneled under the fence last week.",
      "My pet has four legs, and can’t climb with any of them.",
    ]
    :perching => [
      "I left my pet on top of the curtains.",
      "My pet sits on my shoulder and digs its claws in.",
      "The fire brigade got my pet out of a tree.",
    ]
    :orders => [
      "All my teachers had taken orders.",
      "School was bells at all hours, and scrubbing floors.",
      "My school prepared us for the services.",
    ]
    :knees => [
      "My school absolutely ruined my knees.",
      "I spent my whole education in leg warmers.",
      "At school we were marked on our jumps and turns.",
    ]
    :heaven => [
      "My school was about as near to heaven as you can get.",
      "Our school owed a great deal to Saint Bernard.",
      "At school, one loud noise could bring down wrath from above.",
    ]
    :rail => [
      "I spent my schooldays dizzy, clinging to a rail.",
      "At school we all had to learn the hornpipe.",
      "My school had a whole term on the bow.",
    ]
    :grace => [
      "My teachers talked about nothing but grace.",
      "Christmas was our school’s busy season.",
      "School was stern old ladies in black, and one piano.",
    ]
    :ropes => [
      "At school we had an exam in knots.",
      "Twice, my whole class was rescued by helicopter.",
      "On the first day of school they gave us a compass.",
    ]
    :worms => [
      "My weekends involve a great many worms.",
      "I spend Sundays in rubber boots, standing in mud.",
      "I spent all Saturday outdoors, pulling up weeds.",
    ]
    :warmth => [
      "Everyone gets something warm and homemade from me.",
      "I follow Granny’s instructions, and it still comes out lumpy.",
      "On rainy Sundays I stay in and make something for the teapot.",
    ]
    :rows => [
      "I did six rows before breakfast on Sunday.",
      "I’m spending my weekends on a lovely border.",
      "Some little grubs have eaten my best work.",
    ]
    :batter => [
      "My hobby usually ends in batter.",
      "Sunday’s effort weighed four pounds. We had it with lemon.",
      "Every weekend there are scales on my kitchen table.",
    ]
    :seeds => [
      "On Sundays I scatter seeds, and wait for things to rise.",
      "I won a rosette for what I did with rhubarb.",
      "My hobby? It all depends on the flower. Or is it flour?",
    ]
    :casting => [
      "I’ve been practicing my casting.",
      "I spent all Sunday undoing one tangle.",
      "I relax by holding a stick with some string on it.",
    ]
  }
}

fn answers(fact: Fact) -> [Str; 3] {
  match fact {
    :dentist => [
      "Still a dentist. You’re not flossing, are you?",
      "Dentistry? Oh, we live hand to mouth.",
      "I’m a dentist. I look down in the mouth all day.",
    ]
    :carpenter => [
      "Still a carpenter. I can count the years on all nine fingers.",
      "Carpentry’s fine. I’m told that I’m a little wooden.",
      "I’m a carpenter. You still owe me for the shelves.",
    ]
    :pilot => [
      "Still a pilot. In fact, I should be over Belgium.",
      "I’m a pilot, and your nearest exit is behind you.",
      "Flying’s a joy. It’s the landing that they go on about.",
    ]
    :magician => [
      "Still a magician. Is this your watch?",
      "The magic act’s fine. We found most of Debbie.",
      "I’m a magician. Don’t sit down, there’s a dove in it.",
    ]
    :dog => [
      "The dog’s well. He passed your sock on Tuesday.",
      "My dog failed obedience school. I passed.",
      "The dog has the bed now. I’m very happy in the basket.",
    ]
    :cat => [
      "The cat’s well, and has agreed to keep me on.",
      "My cat brought me half a present this morning.",
      "The cat sends no regards whatsoever.",
    ]
    :parrot => [
      "The parrot does your voice now. It isn’t kind.",
      "My parrot is giving evidence on Thursday.",
      "The parrot’s fine. We’ve had to stop inviting the vicar.",
    ]
    :tortoise => [
      "The tortoise ran away in May. He’s nearly at the gate.",
      "My tortoise is either hibernating or a rock.",
      "The tortoise is really coming out of his shell.",
    ]
    :convent => [
      "The convent? I never could kick the habit.",
      "Convent school. I still flinch at penguins.",
      "The nuns still pray for me. In shifts.",
    ]
    :naval => [
      "Naval college. I scraped through with seven Cs.",
      "The naval academy? It went down with all hands.",
      "Naval school. I still salute the bath.",
    ]
    :alpine => [
      "School in the Alps. It’s been downhill ever since.",
      "My Alpine school? It’s a bit lower down since the avalanche.",
      "Up an Alp. I can only do long division by yodeling.",
    ]
    :ballet => [
      "Ballet school. It kept me on my toes.",
      "Ballet school! I was Third Swan for six years.",
      "Ballet school. I never did see the pointe.",
    ]
    :gardening => [
      "Still gardening. The slugs speak very highly of me.",
      "Gardening! I’ve left a marrow in your coat.",
      "I garden. My family says that I’ve lost the plot.",
    ]
    :fishing => [
      "Still fishing. It was this big. Stand back. Further.",
      "Fishing! Only one more boot, and I’ll have the pair.",
      "I fish. Would you hold these maggots a moment?",
    ]
    :knitting => [
      "Still knitting. How many arms do you have, again?",
      "Knitting! The scarf has reached the next street.",
      "I knit. Don’t pull that thread, it’s my trousers.",
    ]
    :baking => [
      "Still baking. My last scone broke a window.",
      "Baking! The sourdough has its own bedroom now.",
      "I bake. I wouldn’t, but I knead the dough.",
    ]
  }
}

test "no two answers are worded alike" {
  expect Set.of(Fact.all.flat_map(fact => answers(fact).map(words => Text(words)))).size == 48
}
