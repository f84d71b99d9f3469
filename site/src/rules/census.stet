// The invented households of each village. They're the same in every drill.
import random
import ./district { Village }

pub type Headcount = Int where 1 <= it <= 6

// A household travels together. `frail` counts those of its people who have to be helped aboard.
pub data Household { name: Text, village: Village, people: Headcount, frail: u8 = 0 }

pub table population(village: Village) -> Int {
  :ihalakele    => 44
  :dolatenna    => 56
  :mihingala    => 48
  :pinnagolla   => 60
  :nellimada    => 52
  :kurinjimalai => 72
  :wetakeiya    => 46
}

const ridge_names = "Herath Bandara Ekanayake Wijekoon Rathnayake Dissanayake Jayasinghe Senarath Abeykoon Gamage Karunaratne Samarakoon Tennakoon Weerasinghe Alahakoon Madugalle Silva Perera Navaratne Yapa Udugama Pathirana Liyanage"
const estate_names = "Ramasamy Selvaraj Muthiah Perumal Kandasamy Arumugam Sivalingam Nadesan Velu Rajendran Krishnan Thangaraj Palani Sinniah Mariyappan Suppiah Ganesan Yogarajah Letchumanan Devaraj Murugesu Anthony Balan"
const town_names = "Farook Herath Nizam Fernando Hameed Selvaraj Rizvi Gunawardena Ismail Perera Marikar Nadesan Cassim Bandara Saleem Gamage Haniffa Joseph Latiff Peiris Azeez Mendis Razik"

table family_names(village: Village) -> Str {
  :kurinjimalai            => estate_names
  :nellimada or :wetakeiya => town_names
  else                     => ridge_names
}

fn invent(village: Village) -> List<Household> {
  var rng = random.new(Int(village) + 40)
  var names = family_names(village).words().list()
  rng.shuffle(edit names)

  var invented = List<Household>(), left = population(village)
  while left > 0 {
    people = min(rng.between(2, 6), left)
    initial = Char("ADGKMNPRSTW"[rng.below(11)])
    frail: u8 = if rng.below(3) == 0 { 1 } else { 0 }
    invented.push(Household { name: "{initial}. {names[invented.size]}", village, people, frail })
    left -= people
  }

  // Seats are given out in this order, so those who need help get the first bus.
  invented.sorted_by(household => household.frail == 0)
}

pub const households: List<Household> = Village.all.flat_map(invent)

test "each village's households add up to its population" (village: Village) {
  expect households.filter(it => it.village == village).sum(it => it.people) == population(village)
}

test "no two households of a village have the same name" {
  expect Set.of(households.map(it => (it.village, copy it.name))).size == households.size
}
