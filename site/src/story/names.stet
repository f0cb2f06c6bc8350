// The names of elephants, families and wells.
import ../rules/census { elephant_name_count, herd_name_count }
import ../rules/country { Country }

const elephant_names = words("""
  Amara Zuri Nia Imani Asha Kesi Neema Pendo Rehema Subira Tatu Wema Zawadi Adia Bahati Chiku
  Dalila Eshe Furaha Hasina Jamila Kamaria Lulu Malaika Nuru Penda Raha Sanaa Tisa Uzuri Waridi Zahra
  Ayo Bisa Chipo Dada Efua Fola Goma Halima Ife Jina Kioni Lesedi Makena Naledi Oni Palesa
  Rudo Sefu Thandi Uchi Vuyo Wanja Yaa Zola Abeni Binti Chausiku Desta Enzi Fahari Gasira Hawa
  Isoke Johari Kaya Lindiwe Mosi Nala Oseye Pili Rafiki Safiya Tendai Umi Winda Yejide Zalika Akili
  Baraka Dofi Ebele Faraja Hadiya Issa Jendayi Keeya Layla Marjani Nandi Rukia Siti Tamu Upendo Zena
  """)

const family_names = words("""
  Acacia Baobab Marula Mopane Tamarind Ebony Fig Palm Aloe Myrrh Sedge Jasmine Millet Olive Cedar Lily
  """)

const well_names = words("""
  Moon Leopard Honey Echo Heron Warthog Kudu Stork Jackal Hornbill Tortoise Zebra Crane Oryx Weaver Lion
  Swallow Hare Ibis Cricket Eland Owl Gecko Dove
  """)

fn words(text: Str) -> List<Text> { text.words().list().map(word => Text(word)) }

expect Set.of(elephant_names).size == elephant_name_count
expect Set.of(family_names).size == herd_name_count

pub fn of_elephant(id: Int) -> Text { elephant_names[id % elephant_name_count] }

pub fn of_family_alone(id: Int) -> Text { family_names[id % herd_name_count] }

pub fn of_family(id: Int) -> Text { "{of_family_alone(id)} family" }

// There are more places to dig than names, so the names come round again with a word in front.
pub fn of_well(country: Country, place: Size) -> Text {
  index = country.well_index(place) else panic("only wells have names")
  prefix = ["", "Little ", "New ", "Last "][index / well_names.size]
  "{prefix}{well_names[index % well_names.size]} {country.wells[index].kind.noun}"
}
