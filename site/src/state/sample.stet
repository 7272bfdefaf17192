// The made-up register that a first visit shows. Its dates follow today's, so that one deal is
// always still to complete, and one client is always a recent one.
import time { Date }
import ../rules/ledger { CompanyId, Holder, Transfer }
import ../rules/matter { Matter }
import ../rules/percent { Share }
import ../rules/register { Deal, FormerName, Names, Register }

type Sample { register: Register = Register(), today: Date }

pub fn sample_register(today: Date) -> Register {
  var sample = Sample { today }
  {
    sample.add_companies()
    sample.add_deals()
    sample.add_matters()
  } catch _ {
    panic("the sample breaks a rule")
  }

  sample.register
}

fn Sample.add_companies(edit self) {
  @company("Alderwick Group plc", [])
  @company("Alderwick Capital Ltd", [("Alderwick Group", 100)])
  @company("Alderwick Logistics Ltd", [("Alderwick Group", 100)])
  @company("Northquay Ports Ltd", [("Alderwick Logistics", 75)])
  @company("Tidewell Cold Storage Ltd", [("Alderwick Capital", 30)])
  @company("Corvane Industries AG", [])
  @company("Pellam Sprinklers Ltd", [("Corvane", 80)])
  @company("Hurst Valves Ltd", [("Pellam", 100)])
  @company("Quillon Robotics GmbH", [("Corvane", 100)])
  @company("Marrow Lane Partners LP", [])
  @company("Juniper Foods Ltd", [("Marrow", 65)])
  @company("Saltmarsh Dairies Ltd", [("Juniper", 100)])
  @company("Lumen Orchard Ltd", [("Marrow", 60)])
  @company("Fennick Textiles Ltd", [])
  @company("Oakhaven Hotels Ltd", [])
  @company("Brightwater Marine Ltd", [])

  _ = @register.add_company("Vesper Holdings SA")
  @transfer("Vesper", @years_ago(9, 1, 1), :untraced, :independent, 40)
  @company("Greyfen Minerals Ltd", [("Vesper", 100)])

  @formerly("Pellam", "Pellam & Hurst Ltd", @years_ago(6, 9, 1))
  @formerly("Northquay", "Wexcombe Docks Ltd", @years_ago(4, 4, 6))
}

fn Sample.add_deals(edit self) {
  soon = @today.plus_months(4)?.with_day(1) else panic("the calendar goes on")
  @transfer("Lumen", @years_ago(1, 2, 16), :independent, @holder("Corvane"), 22)
  @transfer("Tidewell", @years_ago(1, 10, 5), :independent, @holder("Northquay"), 25)
  @transfer("Saltmarsh", soon, @holder("Juniper"), @holder("Corvane"), 100)
}

fn Sample.add_matters(edit self) {
  @matter("Warehouse fire claim", "Alderwick Logistics", "Pellam", @years_ago(3, 5, 13))
  @matter(
    "Charter dispute",
    "Brightwater",
    "Oakhaven",
    @years_ago(3, 5, 13),
    closed: @years_ago(1, 6, 22),
  )
  @matter("Spoiled stock arbitration", "Juniper", "Tidewell", @years_ago(2, 3, 3))
  @matter("Picking-arm patent", "Lumen", "Quillon", @years_ago(2, 3, 3))
  @matter("Creamery refinancing", "Saltmarsh", none, @years_ago(1, 6, 22))
}

// Independent holders have whatever the owners don't.
fn Sample.company(edit self, name: Str, owners: [(Str, Share)]) {
  founded = @years_ago(9, 1, 1)
  _ = @register.add_company(name)
  for (owner, share) in owners { @transfer(name, founded, :untraced, @holder(owner), share) }

  rest = Share.of(100 - owners.sum(it => it.1)) else return
  @transfer(name, founded, :untraced, :independent, rest)
}

fn Sample.transfer(
  edit self,
  company: Str,
  day: Date,
  seller: Holder,
  buyer: Holder,
  share: Share,
) {
  deal = Deal { company: @id(company), transfers: [Transfer { day, seller, buyer, share }] }
  @register.record(deal)
}

fn Sample.formerly(edit self, company: Str, name: Str, until: Date) {
  id = @id(company)
  seen = @register.companies[id].all_names()
  @register.rename(id, seen, Names { ..seen, former: [FormerName { name, until }] })
}

fn Sample.matter(
  edit self,
  title: Str,
  client: Str,
  opponent: Str?,
  opened: Date,
  closed: Date? = none,
) {
  opponents: List<CompanyId> = if opponent is some(name) { [@id(name)] } else { [] }
  matter = Matter { title, clients: [@id(client)], opponents, opened, closed }
  @register.save_matter(none, matter)
}

// Finds a company by the start of its name.
fn Sample.id(self, start: Str) -> CompanyId {
  @register.companies.keys().first_where(id => @register.name_of(id).starts_with(start))
    else panic("the sample adds each company before it's named")
}

fn Sample.holder(self, start: Str) -> Holder { :company(@id(start)) }

fn Sample.years_ago(self, years: Int, month: Int, day: Int) -> Date {
  Date.of(@today.year - years, month, day) else panic("every year has this day")
}
