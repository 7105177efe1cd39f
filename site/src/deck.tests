import ./helpers { dealt }

test "`could_deal` knows just the cards that turn up" {
  for role in Role.all {
    for age in 0..=120 {
      expect could_deal(role, Ages { youngest: age, oldest: age })
        == dealt.any(it => it.role == role and it.guest.age == age)
    }
  }
}

test "`ages_dealt` gives the youngest and the oldest that turn up" {
  for role in Role.all {
    seen = dealt.filter(it => it.role == role).map(it => Int(it.guest.age))
    expect seen.min() == ages_dealt(role).youngest and seen.max() == ages_dealt(role).oldest
  }
}
