// One account uses up its quota on a server that's full at 375 MB, which is three quarters of its
// memory. Everyone else has to be able to go on writing.
import io
import json { RawJson }
import ./deals { new_deal, order_of_copies, requirement }
import ./server { Made, over_limit, until_refused, with_server }

// `size` is that of its text and of each device's name.
fn sized_requirement(devices: Size, size: Size) -> RawJson {
  requirement("t".repeat(size), List.filled(devices, "d".repeat(size)))
}

// An order that nearly fills a request with copies of one requirement.
fn order_of(one: RawJson, batch: Int) -> Text {
  order_of_copies(one, 60_000 / (one.text().size + 12), "{batch}.")
}

// Signs `orders` that are made of `one`, and then drafts the same change until that's refused.
fn use_up_quota(one: RawJson, orders: Int, draft: Str) {
  with_server("500M", () => {
    deal = new_deal("shop")
    milestone = deal.new_milestone()
    for batch in 0..orders { _ = deal.agree(milestone, order_of(one, batch)) }
    drafts: Url = "/milestones/{milestone}/orders"
    _ = until_refused(over_limit, send: _ => deal.agency.post_json<Made>(drafts, draft))
    _ = deal.client.post_json<Made>(drafts, draft)
  })

  io.remove_tree("data")
}

// An order's bulk can be in its terms or in its change, and in any of their lists or texts.
fn main() {
  for (devices, size) in [(0, 1), (1, 1), (100, 1), (65, 17), (33, 129), (0, 2049)] {
    Log.line("requirements with {devices} devices, and texts of {size} bytes")
    use_up_quota(sized_requirement(devices, size), 8, `{"note": "Again", "change": {"price": 0}}`)
  }

  Log.line("changes that are far larger than the terms in force")
  smallest = sized_requirement(0, 1)
  use_up_quota(smallest, 0, order_of(smallest, 0))
  removal = json.object().put("remove", List.filled(10_000, "0.0")).put("price", 0).finish_raw()
  use_up_quota(
    sized_requirement(0, 4000),
    1,
    json.object().put("note", "Less").put("change", removal).finish(),
  )
}
