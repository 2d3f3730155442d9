// The address book's cards. Each has a name, and one fact on each of four topics.

pub table Topic | label: Str {
  job           | "Job"
  pet           | "Pet"
  school        | "School"
  hobby         | "Hobby"
}

pub table Fact | topic: Topic | label: Str {
  dentist      | :job         | "Dentist"
  carpenter    | :job         | "Carpenter"
  pilot        | :job         | "Pilot"
  magician     | :job         | "Magician"
  dog          | :pet         | "Dog"
  cat          | :pet         | "Cat"
  parrot       | :pet         | "Parrot"
  tortoise     | :pet         | "Tortoise"
  convent      | :school      | "Convent"
  naval        | :school      | "Naval"
  alpine       | :school      | "Alpine"
  ballet       | :school      | "Ballet"
  gardening    | :hobby       | "Gardening"
  fishing      | :hobby       | "Fishing"
  knitting     | :hobby       | "Knitting"
  baking       | :hobby       | "Baking"
}

pub type Job = Fact where it.topic == :job
pub type Pet = Fact where it.topic == :pet
pub type School = Fact where it.topic == :school
pub type Hobby = Fact where it.topic == :hobby

pub data Card { name: Text, job: Job, pet: Pet, school: School, hobby: Hobby }

pub fn Card.fact(self, topic: Topic) -> Fact {
  claim result.topic == topic

  match topic {
    :job => @job
    :pet => @pet
    :school => @school
    :hobby => @hobby
  }
}

pub fn Card.has(self, fact: Fact) -> Bool {
  claim result == (fact == @job or fact == @pet or fact == @school or fact == @hobby)

  @fact(fact.topic) == fact
}

// The names are in alphabetical order, and no two are the same.
pub fn is_alphabetical(book: [Card]) -> Bool {
  claim result == every later in 0..book.size {
    every earlier in 0..later { book[earlier].name < book[later].name }
  }

  for i in 1..book.size {
    if book[i - 1].name >= book[i].name { return false }
  }

  true
}
