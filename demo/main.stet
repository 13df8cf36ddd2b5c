// Packs a few facts about places, and asks some questions of them.
import factstore { Builder, Clause, Pattern, Store }

fn build_image() -> List<u8> {
  var builder = Builder.new()
  builder.add("Delft", "lies in", "South Holland")
  builder.add("Leiden", "lies in", "South Holland")
  builder.add("Haarlem", "lies in", "North Holland")
  builder.add("Bruges", "lies in", "West Flanders")
  builder.add("Delft", "is known for", "pottery")
  builder.add("South Holland", "is part of", "the Netherlands")
  builder.add("North Holland", "is part of", "the Netherlands")
  builder.add("West Flanders", "is part of", "Belgium")
  builder.finish()
}

fn main() {
  // A real program would build the image once and save it, and read that file here.
  image = build_image()
  store = factstore.open(image)
  Console.print("{store.fact_count()} facts")

  for fact in store.find(Pattern { subject: "Delft" }) {
    Console.print("Delft {fact.relation} {fact.object}")
  }

  neighbors = store.count(Pattern { relation: "lies in", object: "South Holland" })
  Console.print("{neighbors} towns lie in South Holland")

  for fact in store.about("North Holland") {
    Console.print("{fact.subject} {fact.relation} {fact.object}")
  }

  // The town's object has to be the province's subject.
  towns = Pattern { relation: "lies in" }
  provinces = Pattern { relation: "is part of", object: "the Netherlands" }
  for (town, province) in store.join(towns, provinces, on: [(:object, :subject)]) {
    Console.print("{town.subject} is in {province.object}")
  }

  ask_questions(store)
}

// An unknown stands for the same name wherever its label appears.
fn ask_questions(store: Store) {
  in_country: List<Clause> = [
    (:unknown("town"), :name("lies in"), :unknown("province")),
    (:unknown("province"), :name("is part of"), :unknown("country")),
  ]

  fame: Clause = (:unknown("town"), :name("is known for"), :unknown("craft"))
  for answer in store.ask(in_country + [fame]) {
    (country, craft) = (answer.name("country") else never, answer.name("craft") else never)
    Console.print("For {craft}, go to {answer.facts[0].subject} in {country}")
  }

  for row in store.choose(in_country, ["country"]) { Console.print("There's a town in {row[0]}") }
}
