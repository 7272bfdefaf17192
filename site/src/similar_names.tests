// What the page shows when one company may have been entered twice.
import test_tabs { BrowserTab, open_tab }
import ./views/steps { headlines, propose_matter, verdict_of }

with test_tabs

const second_record = "Marrow Lane Partners L.P."
const tansy = "Tansy Dyes Ltd"

fn add_company(tab: BrowserTab, name: Str, owner: Str) {
  tab.click("Add company")
  tab.type("Name", name)
  tab.type("Held by", owner)
  tab.click("Add")
}

// The headlines that set each of Marrow Lane's three clients against one opponent.
fn marrow_clients_and(opponent: Str) -> List<Text> {
  ["Juniper Foods Ltd", "Lumen Orchard Ltd", "Saltmarsh Dairies Ltd"].map(
    client => "Review {client} and {opponent}"
  )
}

test "a company under a second record of our clients' owner isn't clear" {
  tab = open_tab("/")
  add_company(tab, second_record, "Independent holders")
  add_company(tab, tansy, second_record)
  propose_matter(tab, "Fennick Textiles Ltd", tansy)
  expect verdict_of(tab) == "3 points for review"
  expect headlines(tab) == marrow_clients_and(tansy)

  propose_matter(tab, "Fennick Textiles Ltd", "Oakhaven Hotels Ltd")
  expect verdict_of(tab) == "Clear"
}
