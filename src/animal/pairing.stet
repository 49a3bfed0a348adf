// Which of a row's tags is the one in the volunteer's hand.
part of animal

// Nobody knows which of a row's tags the volunteer is holding, so each is tried in turn.
pub type Pairing = first_in_hand | second_in_hand

pub fn Pairing.swapped(self) -> Pairing {
  if self is :first_in_hand { :second_in_hand } else { :first_in_hand }
}

pub fn Animal.has_two_tags(self) -> Bool { @tag is some(:tagged(_, some(_))) }

fn Animal.in_hand(self, pairing: Pairing) -> read ListedTag? {
  some(:tagged(first, second)) = @tag else return none
  if pairing is :first_in_hand { first } else { try second }
}

// The listed tag that isn't in hand.
fn Animal.other_tag(self, pairing: Pairing) -> read ListedTag? {
  claim result == @in_hand(pairing.swapped())

  some(:tagged(first, second)) = @tag else return none
  if pairing is :first_in_hand { try second } else { first }
}

// What the row says is printed on the tag in hand.
pub fn Animal.printed(self, pairing: Pairing) -> read Tag? { try (try @in_hand(pairing)).printed }

pub fn Animal.printed_on_other(self, pairing: Pairing) -> read Tag? {
  claim result == @printed(pairing.swapped())

  try (try @other_tag(pairing)).printed
}

pub fn Animal.tag_color(self, pairing: Pairing) -> TagColor? { (try @in_hand(pairing)).color }
