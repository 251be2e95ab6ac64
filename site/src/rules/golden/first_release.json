{"now":2880,"temperatures":[20,0,20,30,10],"varieties":[{"id":1,"name":"Rose","shape":"rose","color":"red","vase_days":9.0,"curve":{"at_0":0.10,"at_10":0.40,"at_20":1.00,"at_30":3.00}}],"customers":[{"id":4,"city":"Paris","name":"","journey_hours":0,"journey_celsius":10,"minimum_days":5.0},{"id":3,"city":"Oslo","name":"","journey_hours":24,"journey_celsius":10,"minimum_days":7.0}],"lots":[{"number":101,"variety":{"id":1,"name":"Rose","shape":"rose","color":"red","vase_days":9.0,"curve":{"at_0":0.10,"at_10":0.40,"at_20":1.00,"at_30":3.00}},"grower":"Berg","stems":500,"fresh_days":9.0,"parts":[{"card":1,"stems":250,"past":[{"climate":{"place":"intake","celsius":10,"pace":400},"since":0,"minutes":2880}],"stay":{"climate":{"place":"intake","celsius":20,"pace":1000},"since":2880,"minutes":0}},{"card":3,"stems":180,"past":[{"climate":{"place":"intake","celsius":10,"pace":400},"since":0,"minutes":1440}],"stay":{"climate":{"place":"bunching","celsius":20,"pace":1000},"since":1440,"minutes":1440}},{"card":4,"stems":20,"past":[{"climate":{"place":"intake","celsius":10,"pace":400},"since":0,"minutes":1440}],"stay":{"climate":{"place":"truck","celsius":10,"pace":400},"since":1440,"minutes":1440}},{"card":5,"stems":50,"past":[],"stay":{"climate":{"place":"intake","celsius":10,"pace":400},"since":0,"minutes":2880}}]},{"number":102,"variety":{"id":2,"name":"Tulip","shape":"tulip","color":"yellow","vase_days":10.0,"curve":{"at_0":0.20,"at_10":1.00,"at_20":2.00,"at_30":6.00}},"grower":"Smit","stems":300,"fresh_days":10.0,"parts":[{"card":3,"stems":270,"past":[{"climate":{"place":"intake","celsius":10,"pace":1000},"since":0,"minutes":1440}],"stay":{"climate":{"place":"bunching","celsius":20,"pace":2000},"since":1440,"minutes":1440}},{"card":4,"stems":30,"past":[{"climate":{"place":"intake","celsius":10,"pace":1000},"since":0,"minutes":1440}],"stay":{"climate":{"place":"truck","celsius":10,"pace":1000},"since":1440,"minutes":1440}}]}],"cards":[{"id":3,"place":"bunching","bouquet":{"name":"Mix","count":90}},{"id":1,"place":"intake"},{"id":5,"place":"intake","departure":{"at":1440,"outcome":"discarded"}}],"last_card_id":5,"last_lot_number":102}
