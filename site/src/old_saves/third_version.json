{"stet_version":3,"heading":{"title":"Forecasting Algal Blooms in the Great Lakes","investigator":"Prof. Amara Okafor","sponsor":"Freshwater Science Foundation"},"terms":{"start":"2027-07","year_count":3,"cap":225000,"cap_basis":"yearly_direct","yearly_raise":3.00,"benefit_rates":{"faculty":30.00,"postdoc":24.00,"staff":35.00,"student":8.00},"overhead_rate":55.00,"skipped":["equipment","tuition"],"partner_threshold":50000},"lines":[{"id":1,"name":"Amara Okafor","item":{"person":{"role":"faculty","salary":135000,"paid_months":9,"efforts":[{"months":1.50,"available":3.00},{"months":1.00,"available":3.00},{"months":2.00,"available":3.00},{"months":0.00,"available":3.00},{"months":0.00,"available":3.00}]}}},{"id":2,"name":"Postdoctoral researcher","item":{"person":{"role":"postdoc","salary":62000,"paid_months":12,"efforts":[{"months":6.00,"available":12.00},{"months":12.00,"available":12.00},{"months":12.00,"available":12.00},{"months":0.00,"available":12.00},{"months":0.00,"available":12.00}]}}},{"id":3,"name":"Graduate assistant","item":{"person":{"role":"student","salary":36000,"paid_months":12,"efforts":[{"months":12.00,"available":12.00},{"months":12.00,"available":12.00},{"months":12.00,"available":12.00},{"months":0.00,"available":12.00},{"months":0.00,"available":12.00}]}}},{"id":4,"name":"Sensor buoys","item":{"expense":{"kind":"equipment","amounts":[32000,0,0,0,0]}}},{"id":5,"name":"Fieldwork and conferences","item":{"expense":{"kind":"travel","amounts":[6000,6000,8000,0,0]}}},{"id":6,"name":"Graduate tuition","item":{"expense":{"kind":"tuition","amounts":[18000,18700,19400,0,0]}}},{"id":7,"name":"Lab supplies","item":{"expense":{"kind":"supplies","amounts":[7000,5000,3000,0,0]}}},{"id":8,"name":"Lakeshore State University","item":{"expense":{"kind":"partner","amounts":[35000,45000,30000,0,0]}}},{"id":9,"name":"Northern Water Institute","item":{"expense":{"kind":"partner","amounts":[0,18000,24000,0,0]}}}],"next_id":10}
