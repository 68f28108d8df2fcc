// Made-up customers, whose requests show each thing that the desk can say. Their blocks come from
// the ranges that are reserved for testing and documentation, so they're nobody's real ones.
import addr
import ../share/blocks { Block }
import ../share/statuses { Status }

pub table Company | title: Str {
  hospital        | "Harbor Light Hospital"
  schools         | "Maple Street Schools"
  copperline      | "Copperline Hosting"
  radio           | "Tidewater Radio"
  okafor          | "Okafor & Daughters"
  library         | "Fernhill Library"
  bluebird        | "Bluebird Games"
}

pub data Sample { company: Company, block: Block, status: Status, age: Duration, reason: Text }

fn sample(company: Company, text: Str, status: Status, age: Duration, reason: Str) -> Sample {
  net = addr.parse_net(text) else panic("a sample's block is mistyped")
  :v4(first) = net.first else panic("a sample's block isn't IPv4")
  Sample { company, block: Block { first, length: net.prefix_length }, status, age, reason }
}

pub const samples: List<Sample> = [
  sample(:hospital, "198.18.16.0/21", :approved, 2_000h, "Main campus and the clinics"),
  sample(:copperline, "198.18.32.0/20", :approved, 1_800h, "Our data center"),
  sample(:schools, "198.18.24.0/22", :approved, 1_500h, "Twelve schools and the district office"),
  sample(:radio, "203.0.113.0/26", :approved, 1_200h, "Streaming servers"),
  sample(:okafor, "203.0.113.64/27", :approved, 900h, "Office and warehouse"),
  sample(:library, "203.0.113.128/26", :approved, 700h, "Public computers and the catalog"),
  sample(:hospital, "198.18.18.0/24", :approved, 500h, "Imaging, over the second fiber"),
  sample(:copperline, "198.18.36.0/23", :approved, 300h, "Backups, by way of the north site"),
  sample(:bluebird, "192.0.2.0/24", :declined, 100h, "Test servers"),
  sample(:copperline, "198.18.22.0/23", :waiting, 26h, "Moving part of our range to the new racks"),
  sample(:schools, "198.18.26.0/24", :waiting, 20h, "The high school is getting its own line"),
  sample(:library, "203.0.113.0/24", :waiting, 7h, "More room for the branch libraries"),
  sample(:bluebird, "198.51.100.0/24", :waiting, 5h, "Game servers for our spring launch"),
  sample(:okafor, "198.51.100.128/25", :waiting, 2h, "A block that we bought last month"),
  sample(:radio, "198.18.36.0/22", :waiting, 25m, "Our broker says that this one is ours now"),
]
