{"title":"Castles & Crescents","origin":"London","departs":"2027-05-10","days":[{"id":1,"title":"West to the stones","starts_in":"London","visits":["Stonehenge"],"ends_in":"Bath","hotel":"The Pulteney Lodge","prose":[{"words":"We "},{"phrase":{"lead":"","words":"leave London","tail":"","grammar":"plain","meaning":{"about":"this_day","side":"same_day","says":{"leaving":"London"}},"has_been_true":true,"listed_with":[]}},{"words":" on "},{"phrase":{"lead":"","words":"Monday","tail":"","grammar":"plain","meaning":{"about":"this_day","side":"same_day","says":{"weekday":"monday"}},"has_been_true":true,"listed_with":[]}},{"words":" morning and cross Salisbury Plain to Stonehenge. By teatime we "},{"phrase":{"lead":"","words":"arrive in","tail":" Bath","grammar":"plain","meaning":{"about":"this_day","side":"same_day","says":{"reaching_town":["Bath",false]}},"has_been_true":true,"listed_with":[]}},{"words":", where we settle in for "},{"phrase":{"lead":"","words":"three nights","tail":"","grammar":"plain","meaning":{"about":"this_day","side":"same_day","says":{"stay_length":["same_hotel",3]}},"has_been_true":true,"listed_with":[]}},{"words":". "},{"phrase":{"lead":"","words":"Tomorrow","tail":"","grammar":"plain","meaning":{"about":{"visit":[2,"Roman Baths"]},"side":"ahead","says":{"days_away":1}},"has_been_true":true,"listed_with":[]}},{"words":" we go below street level at the Roman Baths."}]},{"id":2,"title":"Bath on foot","starts_in":"Bath","visits":["Roman Baths","The Circus"],"ends_in":"Bath","hotel":"The Pulteney Lodge","prose":[{"words":"The coach has the day off. We begin at the Roman Baths, where the spring still runs hot, and stroll up to the Circus. Its ring of houses is said to echo Stonehenge, which we saw "},{"phrase":{"lead":"","words":"yesterday","tail":"","grammar":"plain","meaning":{"about":{"visit":[1,"Stonehenge"]},"side":"back","says":{"days_away":-1}},"has_been_true":true,"listed_with":[]}},{"words":". "},{"phrase":{"lead":"Our ","words":"second night","tail":" in Bath","grammar":"plain","meaning":{"about":"this_day","side":"same_day","says":{"night":[{"town":"Bath"},{"nth":2}]}},"has_been_true":true,"listed_with":[]}},{"words":" is free for the theatre."}]},{"id":3,"title":"Over the Mendips","starts_in":"Bath","visits":["Wells Cathedral","Cheddar Gorge"],"ends_in":"Bath","hotel":"The Pulteney Lodge","prose":[{"words":"We are in Wells in time for the "},{"phrase":{"lead":"","words":"Wednesday","tail":" market","grammar":"plain","meaning":{"about":"this_day","side":"same_day","says":{"fixed_weekday":"wednesday"}},"has_been_true":true,"listed_with":[]}},{"words":" and the scissor arches of Wells Cathedral. After winding through Cheddar Gorge we "},{"phrase":{"lead":"","words":"return to","tail":" Bath","grammar":"plain","meaning":{"about":"this_day","side":"same_day","says":{"reaching_town":["Bath",true]}},"has_been_true":true,"listed_with":[]}},{"words":". Dinner is by the river on "},{"phrase":{"lead":"our ","words":"last night","tail":" in Bath","grammar":"plain","meaning":{"about":"this_day","side":"same_day","says":{"night":[{"town":"Bath"},"last"]}},"has_been_true":true,"listed_with":[]}},{"words":", and "},{"phrase":{"lead":"","words":"tomorrow","tail":"","grammar":"plain","meaning":{"about":{"day":4},"side":"ahead","says":{"days_away":1}},"has_been_true":true,"listed_with":[]}},{"words":" we cross into Wales."}]},{"id":4,"title":"The Wye and the Marches","starts_in":"Bath","visits":["Tintern Abbey"],"ends_in":"Conwy","hotel":"The Harbour Arms","prose":[{"words":"Conwy is our base for the next two nights."}]},{"id":5,"title":"Towers and terraces","starts_in":"Conwy","visits":["Conwy Castle","Bodnant Garden"],"ends_in":"Conwy","hotel":"The Harbour Arms","prose":[{"words":"We spend "},{"phrase":{"lead":"","words":"Friday","tail":"","grammar":"plain","meaning":{"about":"this_day","side":"same_day","says":{"weekday":"friday"}},"has_been_true":true,"listed_with":[]}},{"words":" morning on the battlements of Conwy Castle, and the afternoon among the terraces of Bodnant Garden. Take a good look at the mountains, because "},{"phrase":{"lead":"","words":"tomorrow","tail":"","grammar":"plain","meaning":{"about":{"visit":[6,"Ffestiniog Railway"]},"side":"ahead","says":{"days_away":1}},"has_been_true":true,"listed_with":[]}},{"words":" the railway carries us through them."}]},{"id":6,"title":"Steam through the mountains","starts_in":"Conwy","visits":["Ffestiniog Railway"],"ends_in":"Conwy","hotel":"The Harbour Arms","prose":[{"words":"This is our last night in Wales. The following day is a long one."}]},{"id":7,"title":"Chester and Ludlow","starts_in":"Conwy","visits":["Chester Amphitheatre"],"ends_in":"Ludlow","hotel":"The Mortimer Inn","prose":[{"words":"After "},{"phrase":{"lead":"","words":"breakfast in Conwy","tail":"","grammar":"plain","meaning":{"about":"this_day","side":"same_day","says":{"leaving":"Conwy"}},"has_been_true":true,"listed_with":[]}},{"words":" we stop at Chester Amphitheatre, a rougher sort of Roman pleasure than the baths we saw "},{"phrase":{"lead":"","words":"five days ago","tail":"","grammar":"plain","meaning":{"about":{"visit":[2,"Roman Baths"]},"side":"back","says":{"days_away":-5}},"has_been_true":true,"listed_with":[]}},{"words":". We "},{"phrase":{"lead":"","words":"arrive in","tail":" Ludlow","grammar":"plain","meaning":{"about":"this_day","side":"same_day","says":{"reaching_town":["Ludlow",false]}},"has_been_true":true,"listed_with":[]}},{"words":" for a farewell dinner on "},{"phrase":{"lead":"the ","words":"last night","tail":" of our tour","grammar":"plain","meaning":{"about":"this_day","side":"same_day","says":{"night":["whole_tour","last"]}},"has_been_true":true,"listed_with":[]}},{"words":"."}]},{"id":8,"title":"Home by way of Oxford","starts_in":"Ludlow","visits":["Bodleian Library"],"ends_in":"London","hotel":"","prose":[{"words":"We "},{"phrase":{"lead":"","words":"leave Ludlow","tail":"","grammar":"plain","meaning":{"about":"this_day","side":"same_day","says":{"leaving":"Ludlow"}},"has_been_true":true,"listed_with":[]}},{"words":" for a last look at honey-coloured stone in the Bodleian Library. We "},{"phrase":{"lead":"","words":"return to","tail":" London","grammar":"plain","meaning":{"about":"this_day","side":"same_day","says":{"reaching_town":["London",true]}},"has_been_true":true,"listed_with":[]}},{"words":" on "},{"phrase":{"lead":"","words":"Monday","tail":"","grammar":"plain","meaning":{"about":"this_day","side":"same_day","says":{"weekday":"monday"}},"has_been_true":true,"listed_with":[]}},{"words":" evening, at the end of our "},{"phrase":{"lead":"","words":"eight-day","tail":" tour","grammar":"compound","meaning":{"about":"this_day","side":"same_day","says":{"tour_days":8}},"has_been_true":true,"listed_with":[]}},{"words":"."}]}],"spare":[{"id":9,"title":"Cotswold lanes","starts_in":"Bath","visits":["Lacock Abbey","Castle Combe"],"ends_in":"Bath","hotel":"The Pulteney Lodge","prose":[{"words":"A slow "},{"phrase":{"lead":"","words":"Thursday","tail":"","grammar":"plain","meaning":{"about":"this_day","side":"same_day","says":{"weekday":"thursday"}},"has_been_true":true,"listed_with":[]}},{"words":" among the villages, with the cloisters of Lacock Abbey and tea at Castle Combe. We "},{"phrase":{"lead":"","words":"return to","tail":" Bath","grammar":"plain","meaning":{"about":"this_day","side":"same_day","says":{"reaching_town":["Bath",true]}},"has_been_true":true,"listed_with":[]}},{"words":" for "},{"phrase":{"lead":"our ","words":"fourth night","tail":" here","grammar":"plain","meaning":{"about":"this_day","side":"same_day","says":{"night":["same_town",{"nth":4}]}},"has_been_true":true,"listed_with":[]}},{"words":"."}]}],"former_sights":[],"next_id":10}