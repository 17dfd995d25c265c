import ../rules/budget { Budget }
import ../rules/totals { grand_total }

// Each version of the page wrote this text, and asked for this total.
test "a budget that any version saved opens with the same figures" {
  saved = each("\{", `{"stet_version":2,`, `{"stet_version":3,`)
    + `"heading":{"title":"","investigator":"","sponsor":""},"terms":{"start":"2027-07",`
    + `"year_count":3,"cap":1000000,"cap_basis":"total","yearly_raise":3.00,`
    + `"benefit_rates":{"faculty":0.00,"postdoc":24.00,"staff":35.00,"student":8.00},`
    + `"overhead_rate":40.00,"skipped":[],"partner_threshold":50000},`
    + `"lines":[{"id":1,"name":"Amara Okafor","item":{"person":{"role":"faculty","salary":135000,`
    + `"paid_months":9,"efforts":[{"months":1.50,"available":3.00},{"months":1.00,"available":3.00},`
    + `{"months":2.00,"available":3.00},{"months":0.00,"available":3.00},`
    + `{"months":0.00,"available":3.00}]}}},{"id":8,"name":"Lakeshore State University",`
    + `"item":{"expense":{"kind":"partner","amounts":[35000,45000,30000,0,0]}}}],"next_id":10}`
  expect grand_total(json.decode<Budget>(saved)) == 227_688
}
