{"title":"Castles & Crescents","origin":"London","departs":"2027-05-10","days":[{"id":1,"title":"West to the stones","starts_in":"London","visits":["Stonehenge"],"ends_in":"Bath","hotel":"The Pulteney Lodge","prose":[{"words":"We join the coach on "},{"phrase":{"lead":"","words":"Monday","tail":"","grammar":"plain","meaning":{"about":"this_day","side":"same_day","says":{"weekday":"monday"}}}},{"words":" 10 May. We are home on "},{"phrase":{"lead":"","words":"Monday","tail":"","grammar":"plain","meaning":{"about":"this_day","side":"same_day","says":{"weekday":"monday"}}}},{"words":" 17 May."}]},{"id":2,"title":"Bath on foot","starts_in":"Bath","visits":["Roman Baths","The Circus"],"ends_in":"Bath","hotel":"The Pulteney Lodge","prose":[{"words":"We see Conwy Castle on "},{"phrase":{"lead":"","words":"Friday","tail":"","grammar":"plain","meaning":{"about":{"visit":[5,"Conwy Castle"]},"side":"ahead","says":{"weekday":"friday"}}}},{"words":", May 14th."}]},{"id":3,"title":"Over the Mendips","starts_in":"Bath","visits":["Wells Cathedral","Cheddar Gorge"],"ends_in":"Bath","hotel":"The Pulteney Lodge","prose":[{"phrase":{"lead":"","words":"Wednesday","tail":"","grammar":"plain","meaning":{"about":"this_day","side":"same_day","says":{"weekday":"wednesday"}}}},{"words":" is market day in Wells. We dine out on "},{"phrase":{"lead":"","words":"Wednesday","tail":"","grammar":"plain","meaning":{"about":"this_day","side":"same_day","says":{"weekday":"wednesday"}}}},{"words":"."}]},{"id":4,"title":"The Wye and the Marches","starts_in":"Bath","visits":["Tintern Abbey"],"ends_in":"Conwy","hotel":"The Harbour Arms","prose":[{"words":"We check in for "},{"phrase":{"lead":"","words":"three nights","tail":"","grammar":"plain","meaning":{"about":"this_day","side":"same_day","says":{"stay_length":["same_hotel",3]}}}},{"words":"' dinner, bed and breakfast."}]},{"id":5,"title":"Towers and terraces","starts_in":"Conwy","visits":["Conwy Castle","Bodnant Garden"],"ends_in":"Conwy","hotel":"The Harbour Arms","prose":[{"words":"The shop is closed on Friday 14 May."}]},{"id":6,"title":"Steam through the mountains","starts_in":"Conwy","visits":["Ffestiniog Railway"],"ends_in":"Conwy","hotel":"The Harbour Arms","prose":[]},{"id":7,"title":"Chester and Ludlow","starts_in":"Conwy","visits":["Chester Amphitheatre"],"ends_in":"Ludlow","hotel":"The Mortimer Inn","prose":[{"words":"We check in for "},{"phrase":{"lead":"","words":"one night","tail":"","grammar":"plain","meaning":{"about":"this_day","side":"same_day","says":{"stay_length":["same_hotel",1]}}}},{"words":"’s dinner, bed and breakfast."}]},{"id":8,"title":"Home by way of Oxford","starts_in":"Ludlow","visits":["Bodleian Library"],"ends_in":"London","hotel":"","prose":[]}],"spare":[{"id":9,"title":"Cotswold lanes","starts_in":"Bath","visits":["Lacock Abbey","Castle Combe"],"ends_in":"Bath","hotel":"The Pulteney Lodge","prose":[{"words":"We potter on "},{"phrase":{"lead":"","words":"Thursday","tail":"","grammar":"plain","meaning":{"about":"this_day","side":"same_day","says":{"weekday":"thursday"}}}},{"words":" 13 May."}]}],"next_id":10}
