// What earlier versions of the page saved, for the tests to open.
import json

// What the first version saved for a budget of partners, who each get $1,000 in the first year.
pub fn saved_by_first_version(names: [Str]) -> Text {
  item = `{"expense":{"kind":"partner","amounts":[1000,0,0,0,0]}}`
  lines = List.filled_by(
    names.size,
    id => "\{\"id\":{id},\"name\":{json.quote(names[id])},\"item\":{item}}",
  )
  terms = `{"start":"2027-07","year_count":3,"cap":500000,"cap_basis":"total","yearly_raise":3.00,`
    + `"benefit_rates":{"faculty":30.00,"postdoc":24.00,"staff":35.00,"student":8.00},`
    + `"overhead_rate":55.00,"skipped":["equipment","tuition"],"partner_threshold":50000}`
  `{"heading":{"title":"Old"},"terms":` + terms + `,"next_id":9,"lines":[` + lines.join(",") + "]}"
}

// The example, with a cap of $225,000 on each year, as the third version saved it.
pub const third_version_file: [u8] = embed "third_version.json"
