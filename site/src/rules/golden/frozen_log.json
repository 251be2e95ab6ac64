{"now":30066300,"temperatures":[10,20,20,30,10],"varieties":[{"id":1,"name":"Rose","shape":"rose","color":"red","vase_days":9.0,"curve":{"at_0":0.10,"at_10":0.40,"at_20":1.00,"at_30":3.00}},{"id":2,"name":"Tulip","shape":"tulip","color":"yellow","vase_days":10.0,"curve":{"at_0":0.20,"at_10":1.00,"at_20":2.00,"at_30":6.00}}],"customers":[{"id":4,"city":"Paris","name":"","journey_hours":0,"journey_celsius":10,"minimum_days":5.0},{"id":3,"city":"Oslo","name":"","journey_hours":24,"journey_celsius":10,"minimum_days":7.0}],"lots":[{"number":101,"variety":{"id":1,"name":"Rose","shape":"rose","color":"red","vase_days":9.0,"curve":{"at_0":0.10,"at_10":0.40,"at_20":1.00,"at_30":3.00}},"grower":"Berg","stems":500,"fresh_days":9.0,"parts":[{"card":1,"stems":500,"past":[],"stay":{"climate":{"place":"intake","celsius":10,"pace":400},"since":30064860,"minutes":1440}}]},{"number":102,"variety":{"id":2,"name":"Tulip","shape":"tulip","color":"yellow","vase_days":10.0,"curve":{"at_0":0.20,"at_10":1.00,"at_20":2.00,"at_30":6.00}},"grower":"Smit","stems":300,"fresh_days":10.0,"parts":[{"card":2,"stems":200,"past":[],"stay":{"climate":{"place":"cooler","celsius":20,"pace":2000},"since":30064860,"minutes":1440}},{"card":3,"stems":100,"past":[],"stay":{"climate":{"place":"cooler","celsius":0,"pace":200},"since":30064860,"minutes":1440}}]}],"cards":[{"id":1,"place":"intake"},{"id":2,"place":"cooler"},{"id":3,"place":"cooler","departure":{"at":30064860,"outcome":"discarded"}}],"last_card_id":3,"last_lot_number":102}