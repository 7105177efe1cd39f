import ./family { Age, Person }

pub fn woman(name: Str, age: Age) -> Person { Person { name, sex: :female, age } }
pub fn man(name: Str, age: Age) -> Person { Person { name, sex: :male, age } }
