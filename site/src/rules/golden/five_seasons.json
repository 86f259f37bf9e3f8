{"skills":{"piercing":57,"threading":57,"tightening":57},"garden":{"beds":[{"plant":"jasmine","seasons_left":1},{"plant":"lemongrass","seasons_left":0},{"plant":"teak","seasons_left":0},{"plant":"cotton","seasons_left":0}]},"supplies":{"basket":["grass","grass","grass","grass","grass","grass","grass","grass","cotton","cotton","grass","grass","grass","grass","cotton","cotton"],"tray":["cotton","grass"]},"mornings_left":3,"sampler":[{"leaf":"turmeric","moves":[{"pierce":{"side":"left","inset":4,"depth":7}},{"miss_leaf":{"side":"left","inset":3,"depth":20}},{"miss_leaf":{"side":"left","inset":9,"depth":33}},{"pierce":{"side":"left","inset":10,"depth":51}},{"pierce":{"side":"left","inset":8,"depth":59}},{"pierce":{"side":"left","inset":11,"depth":79}},{"pierce":{"side":"right","inset":7,"depth":10}},{"pierce":{"side":"right","inset":7,"depth":18}},{"pierce":{"side":"right","inset":3,"depth":32}},{"pierce":{"side":"right","inset":4,"depth":50}},{"miss_leaf":{"side":"right","inset":10,"depth":65}},{"pierce":{"side":"right","inset":8,"depth":73}},{"thread":{"strand":{"fiber":"noodle","length":58},"left":3,"right":8}},{"tug":[0,"just_right"]},{"thread":{"strand":{"fiber":"noodle","length":54},"left":2,"right":8}},{"tug":[1,"just_right"]},{"thread":{"strand":{"fiber":"noodle","length":54},"left":1,"right":7}},{"tug":[2,"too_weak"]},{"thread":{"strand":{"fiber":"cotton","length":35},"left":1,"right":6}},{"tug":[3,"just_right"]},{"thread":{"strand":{"fiber":"cotton","length":38},"left":0,"right":5}},{"tug":[4,"too_weak"]},{"thread":{"strand":{"fiber":"cotton","length":41},"left":0,"right":4}},{"tug":[5,{"too_hard":{"tear":0}}]}],"trials":[{"strain":"inspection","damage":[{"snap":0},{"snap":1},{"snap":2}]}],"cradle":{"holes":[{"spot":{"side":"left","inset":4,"depth":7},"is_torn":true},{"spot":{"side":"left","inset":10,"depth":51},"is_torn":false},{"spot":{"side":"left","inset":8,"depth":59},"is_torn":false},{"spot":{"side":"left","inset":11,"depth":79},"is_torn":false},{"spot":{"side":"right","inset":7,"depth":10},"is_torn":false},{"spot":{"side":"right","inset":7,"depth":18},"is_torn":false},{"spot":{"side":"right","inset":3,"depth":32},"is_torn":false},{"spot":{"side":"right","inset":4,"depth":50},"is_torn":false},{"spot":{"side":"right","inset":8,"depth":73},"is_torn":false}],"stitches":[{"pass":{"strand":{"fiber":"noodle","length":58},"left":3,"right":8},"state":"snapped"},{"pass":{"strand":{"fiber":"noodle","length":54},"left":2,"right":8},"state":"snapped"},{"pass":{"strand":{"fiber":"noodle","length":54},"left":1,"right":7},"state":"snapped"},{"pass":{"strand":{"fiber":"cotton","length":35},"left":1,"right":6},"state":"snug"},{"pass":{"strand":{"fiber":"cotton","length":38},"left":0,"right":5},"state":"torn"},{"pass":{"strand":{"fiber":"cotton","length":41},"left":0,"right":4},"state":"torn"}],"loose_ends":[]},"remains":{"holes":[{"spot":{"side":"left","inset":4,"depth":7},"is_torn":true},{"spot":{"side":"left","inset":10,"depth":51},"is_torn":false},{"spot":{"side":"left","inset":8,"depth":59},"is_torn":false},{"spot":{"side":"left","inset":11,"depth":79},"is_torn":false},{"spot":{"side":"right","inset":7,"depth":10},"is_torn":false},{"spot":{"side":"right","inset":7,"depth":18},"is_torn":false},{"spot":{"side":"right","inset":3,"depth":32},"is_torn":false},{"spot":{"side":"right","inset":4,"depth":50},"is_torn":false},{"spot":{"side":"right","inset":8,"depth":73},"is_torn":false}],"stitches":[{"pass":{"strand":{"fiber":"noodle","length":58},"left":3,"right":8},"state":"snapped"},{"pass":{"strand":{"fiber":"noodle","length":54},"left":2,"right":8},"state":"snapped"},{"pass":{"strand":{"fiber":"noodle","length":54},"left":1,"right":7},"state":"snapped"},{"pass":{"strand":{"fiber":"cotton","length":35},"left":1,"right":6},"state":"snug"},{"pass":{"strand":{"fiber":"cotton","length":38},"left":0,"right":5},"state":"torn"},{"pass":{"strand":{"fiber":"cotton","length":41},"left":0,"right":4},"state":"torn"}],"loose_ends":[]},"eggs":0,"outcome":"abandoned"},{"leaf":"turmeric","moves":[{"miss_leaf":{"side":"left","inset":7,"depth":7}},{"miss_leaf":{"side":"left","inset":7,"depth":10}},{"miss_leaf":{"side":"left","inset":8,"depth":24}},{"pierce":{"side":"left","inset":5,"depth":22}},{"pierce":{"side":"left","inset":10,"depth":37}},{"pierce":{"side":"left","inset":4,"depth":49}},{"pierce":{"side":"left","inset":5,"depth":63}},{"pierce":{"side":"left","inset":4,"depth":76}},{"pierce":{"side":"right","inset":6,"depth":9}},{"pierce":{"side":"right","inset":8,"depth":22}},{"pierce":{"side":"right","inset":7,"depth":36}},{"pierce":{"side":"right","inset":4,"depth":49}},{"miss_leaf":{"side":"right","inset":10,"depth":62}},{"pierce":{"side":"right","inset":11,"depth":62}},{"pierce":{"side":"right","inset":8,"depth":77}},{"thread":{"strand":{"fiber":"tinsel","length":64},"left":4,"right":10}},{"tug":[0,"too_weak"]},{"tug":[0,"just_right"]},{"miss_hole":{"strand":{"fiber":"grass","length":42},"left":3,"right":9}},{"thread":{"strand":{"fiber":"grass","length":46},"left":2,"right":8}},{"tug":[1,"just_right"]},{"miss_hole":{"strand":{"fiber":"grass","length":57},"left":1,"right":7}},{"miss_hole":{"strand":{"fiber":"grass","length":41},"left":0,"right":6}},{"thread":{"strand":{"fiber":"cotton","length":37},"left":0,"right":5}},{"tug":[2,"just_right"]}],"trials":[{"strain":"inspection","damage":[{"snap":0}]}],"cradle":{"holes":[{"spot":{"side":"left","inset":5,"depth":22},"is_torn":false},{"spot":{"side":"left","inset":10,"depth":37},"is_torn":false},{"spot":{"side":"left","inset":4,"depth":49},"is_torn":false},{"spot":{"side":"left","inset":5,"depth":63},"is_torn":false},{"spot":{"side":"left","inset":4,"depth":76},"is_torn":false},{"spot":{"side":"right","inset":6,"depth":9},"is_torn":false},{"spot":{"side":"right","inset":8,"depth":22},"is_torn":false},{"spot":{"side":"right","inset":7,"depth":36},"is_torn":false},{"spot":{"side":"right","inset":4,"depth":49},"is_torn":false},{"spot":{"side":"right","inset":11,"depth":62},"is_torn":false},{"spot":{"side":"right","inset":8,"depth":77},"is_torn":false}],"stitches":[{"pass":{"strand":{"fiber":"tinsel","length":64},"left":4,"right":10},"state":"snapped"},{"pass":{"strand":{"fiber":"grass","length":46},"left":2,"right":8},"state":"snug"},{"pass":{"strand":{"fiber":"cotton","length":37},"left":0,"right":5},"state":"snug"}],"loose_ends":[{"strand":{"fiber":"grass","length":42},"left":3,"right":9},{"strand":{"fiber":"grass","length":57},"left":1,"right":7},{"strand":{"fiber":"grass","length":41},"left":0,"right":6}]},"remains":{"holes":[{"spot":{"side":"left","inset":5,"depth":22},"is_torn":false},{"spot":{"side":"left","inset":10,"depth":37},"is_torn":false},{"spot":{"side":"left","inset":4,"depth":49},"is_torn":false},{"spot":{"side":"left","inset":5,"depth":63},"is_torn":false},{"spot":{"side":"left","inset":4,"depth":76},"is_torn":false},{"spot":{"side":"right","inset":6,"depth":9},"is_torn":false},{"spot":{"side":"right","inset":8,"depth":22},"is_torn":false},{"spot":{"side":"right","inset":7,"depth":36},"is_torn":false},{"spot":{"side":"right","inset":4,"depth":49},"is_torn":false},{"spot":{"side":"right","inset":11,"depth":62},"is_torn":false},{"spot":{"side":"right","inset":8,"depth":77},"is_torn":false}],"stitches":[{"pass":{"strand":{"fiber":"tinsel","length":64},"left":4,"right":10},"state":"snapped"},{"pass":{"strand":{"fiber":"grass","length":46},"left":2,"right":8},"state":"snug"},{"pass":{"strand":{"fiber":"cotton","length":37},"left":0,"right":5},"state":"snug"}],"loose_ends":[{"strand":{"fiber":"grass","length":42},"left":3,"right":9},{"strand":{"fiber":"grass","length":57},"left":1,"right":7},{"strand":{"fiber":"grass","length":41},"left":0,"right":6}]},"eggs":0,"outcome":"abandoned"},{"leaf":"turmeric","moves":[{"pierce":{"side":"left","inset":6,"depth":7}},{"pierce":{"side":"left","inset":11,"depth":22}},{"pierce":{"side":"left","inset":5,"depth":36}},{"pierce":{"side":"left","inset":11,"depth":50}},{"pierce":{"side":"left","inset":9,"depth":65}},{"pierce":{"side":"left","inset":7,"depth":77}},{"pierce":{"side":"right","inset":6,"depth":5}},{"pierce":{"side":"right","inset":5,"depth":19}},{"pierce":{"side":"right","inset":5,"depth":34}},{"pierce":{"side":"right","inset":6,"depth":48}},{"pierce":{"side":"right","inset":10,"depth":64}},{"pierce":{"side":"right","inset":6,"depth":76}},{"miss_hole":{"strand":{"fiber":"rubber_band","length":44},"left":5,"right":11}},{"thread":{"strand":{"fiber":"cotton","length":43},"left":4,"right":10}},{"tug":[0,"just_right"]},{"thread":{"strand":{"fiber":"cotton","length":35},"left":3,"right":9}},{"tug":[1,"just_right"]},{"thread":{"strand":{"fiber":"cotton","length":41},"left":2,"right":8}},{"tug":[2,"too_weak"]},{"tug":[2,"just_right"]},{"thread":{"strand":{"fiber":"cotton","length":40},"left":1,"right":7}},{"tug":[3,"just_right"]},{"thread":{"strand":{"fiber":"grass","length":56},"left":0,"right":6}},{"tug":[4,"too_weak"]},{"tug":[4,"just_right"]}],"trials":[{"strain":"inspection","damage":[]},{"strain":"gust","damage":[{"tear":9},{"tear":8}]}],"cradle":{"holes":[{"spot":{"side":"left","inset":6,"depth":7},"is_torn":false},{"spot":{"side":"left","inset":11,"depth":22},"is_torn":false},{"spot":{"side":"left","inset":5,"depth":36},"is_torn":false},{"spot":{"side":"left","inset":11,"depth":50},"is_torn":false},{"spot":{"side":"left","inset":9,"depth":65},"is_torn":false},{"spot":{"side":"left","inset":7,"depth":77},"is_torn":false},{"spot":{"side":"right","inset":6,"depth":5},"is_torn":false},{"spot":{"side":"right","inset":5,"depth":19},"is_torn":false},{"spot":{"side":"right","inset":5,"depth":34},"is_torn":false},{"spot":{"side":"right","inset":6,"depth":48},"is_torn":false},{"spot":{"side":"right","inset":10,"depth":64},"is_torn":false},{"spot":{"side":"right","inset":6,"depth":76},"is_torn":false}],"stitches":[{"pass":{"strand":{"fiber":"cotton","length":43},"left":4,"right":10},"state":"snug"},{"pass":{"strand":{"fiber":"cotton","length":35},"left":3,"right":9},"state":"snug"},{"pass":{"strand":{"fiber":"cotton","length":41},"left":2,"right":8},"state":"snug"},{"pass":{"strand":{"fiber":"cotton","length":40},"left":1,"right":7},"state":"snug"},{"pass":{"strand":{"fiber":"grass","length":56},"left":0,"right":6},"state":"snug"}],"loose_ends":[{"strand":{"fiber":"rubber_band","length":44},"left":5,"right":11}]},"remains":{"holes":[{"spot":{"side":"left","inset":6,"depth":7},"is_torn":false},{"spot":{"side":"left","inset":11,"depth":22},"is_torn":false},{"spot":{"side":"left","inset":5,"depth":36},"is_torn":false},{"spot":{"side":"left","inset":11,"depth":50},"is_torn":false},{"spot":{"side":"left","inset":9,"depth":65},"is_torn":false},{"spot":{"side":"left","inset":7,"depth":77},"is_torn":false},{"spot":{"side":"right","inset":6,"depth":5},"is_torn":false},{"spot":{"side":"right","inset":5,"depth":19},"is_torn":false},{"spot":{"side":"right","inset":5,"depth":34},"is_torn":true},{"spot":{"side":"right","inset":6,"depth":48},"is_torn":true},{"spot":{"side":"right","inset":10,"depth":64},"is_torn":false},{"spot":{"side":"right","inset":6,"depth":76},"is_torn":false}],"stitches":[{"pass":{"strand":{"fiber":"cotton","length":43},"left":4,"right":10},"state":"snug"},{"pass":{"strand":{"fiber":"cotton","length":35},"left":3,"right":9},"state":"torn"},{"pass":{"strand":{"fiber":"cotton","length":41},"left":2,"right":8},"state":"torn"},{"pass":{"strand":{"fiber":"cotton","length":40},"left":1,"right":7},"state":"snug"},{"pass":{"strand":{"fiber":"grass","length":56},"left":0,"right":6},"state":"snug"}],"loose_ends":[{"strand":{"fiber":"rubber_band","length":44},"left":5,"right":11}]},"eggs":2,"outcome":"blown_open"},{"leaf":"turmeric","moves":[{"miss_leaf":{"side":"left","inset":6,"depth":5}},{"pierce":{"side":"left","inset":10,"depth":5}},{"miss_leaf":{"side":"left","inset":6,"depth":19}},{"pierce":{"side":"left","inset":9,"depth":23}},{"pierce":{"side":"left","inset":10,"depth":33}},{"pierce":{"side":"left","inset":8,"depth":49}},{"miss_leaf":{"side":"left","inset":10,"depth":63}},{"pierce":{"side":"left","inset":8,"depth":63}},{"pierce":{"side":"left","inset":8,"depth":79}},{"miss_leaf":{"side":"right","inset":9,"depth":7}},{"pierce":{"side":"right","inset":8,"depth":9}},{"pierce":{"side":"right","inset":8,"depth":21}},{"pierce":{"side":"right","inset":9,"depth":36}},{"pierce":{"side":"right","inset":8,"depth":51}},{"miss_leaf":{"side":"right","inset":7,"depth":63}},{"pierce":{"side":"right","inset":7,"depth":62}},{"pierce":{"side":"right","inset":9,"depth":79}},{"thread":{"strand":{"fiber":"licorice","length":50},"left":5,"right":11}},{"tug":[0,"just_right"]},{"thread":{"strand":{"fiber":"cotton","length":40},"left":4,"right":10}},{"tug":[1,"just_right"]},{"thread":{"strand":{"fiber":"cotton","length":35},"left":3,"right":9}},{"tug":[2,"just_right"]},{"thread":{"strand":{"fiber":"cotton","length":44},"left":2,"right":8}},{"tug":[3,"too_weak"]},{"tug":[3,{"too_hard":{"tear":8}}]},{"thread":{"strand":{"fiber":"cotton","length":34},"left":1,"right":7}},{"tug":[4,"just_right"]},{"thread":{"strand":{"fiber":"grass","length":42},"left":0,"right":6}},{"tug":[5,"just_right"]}],"trials":[{"strain":"inspection","damage":[{"snap":0}]},{"strain":"gust","damage":[]},{"strain":"gust","damage":[]},{"strain":"gust","damage":[]},{"strain":{"chicks":3},"damage":[]},{"strain":{"chicks":5},"damage":[]},{"strain":{"chicks":7},"damage":[{"snap":5}]}],"cradle":{"holes":[{"spot":{"side":"left","inset":10,"depth":5},"is_torn":false},{"spot":{"side":"left","inset":9,"depth":23},"is_torn":false},{"spot":{"side":"left","inset":10,"depth":33},"is_torn":false},{"spot":{"side":"left","inset":8,"depth":49},"is_torn":false},{"spot":{"side":"left","inset":8,"depth":63},"is_torn":false},{"spot":{"side":"left","inset":8,"depth":79},"is_torn":false},{"spot":{"side":"right","inset":8,"depth":9},"is_torn":false},{"spot":{"side":"right","inset":8,"depth":21},"is_torn":false},{"spot":{"side":"right","inset":9,"depth":36},"is_torn":true},{"spot":{"side":"right","inset":8,"depth":51},"is_torn":false},{"spot":{"side":"right","inset":7,"depth":62},"is_torn":false},{"spot":{"side":"right","inset":9,"depth":79},"is_torn":false}],"stitches":[{"pass":{"strand":{"fiber":"licorice","length":50},"left":5,"right":11},"state":"snapped"},{"pass":{"strand":{"fiber":"cotton","length":40},"left":4,"right":10},"state":"snug"},{"pass":{"strand":{"fiber":"cotton","length":35},"left":3,"right":9},"state":"snug"},{"pass":{"strand":{"fiber":"cotton","length":44},"left":2,"right":8},"state":"torn"},{"pass":{"strand":{"fiber":"cotton","length":34},"left":1,"right":7},"state":"snug"},{"pass":{"strand":{"fiber":"grass","length":42},"left":0,"right":6},"state":"snug"}],"loose_ends":[]},"remains":{"holes":[{"spot":{"side":"left","inset":10,"depth":5},"is_torn":false},{"spot":{"side":"left","inset":9,"depth":23},"is_torn":false},{"spot":{"side":"left","inset":10,"depth":33},"is_torn":false},{"spot":{"side":"left","inset":8,"depth":49},"is_torn":false},{"spot":{"side":"left","inset":8,"depth":63},"is_torn":false},{"spot":{"side":"left","inset":8,"depth":79},"is_torn":false},{"spot":{"side":"right","inset":8,"depth":9},"is_torn":false},{"spot":{"side":"right","inset":8,"depth":21},"is_torn":false},{"spot":{"side":"right","inset":9,"depth":36},"is_torn":true},{"spot":{"side":"right","inset":8,"depth":51},"is_torn":false},{"spot":{"side":"right","inset":7,"depth":62},"is_torn":false},{"spot":{"side":"right","inset":9,"depth":79},"is_torn":false}],"stitches":[{"pass":{"strand":{"fiber":"licorice","length":50},"left":5,"right":11},"state":"snapped"},{"pass":{"strand":{"fiber":"cotton","length":40},"left":4,"right":10},"state":"snug"},{"pass":{"strand":{"fiber":"cotton","length":35},"left":3,"right":9},"state":"snug"},{"pass":{"strand":{"fiber":"cotton","length":44},"left":2,"right":8},"state":"torn"},{"pass":{"strand":{"fiber":"cotton","length":34},"left":1,"right":7},"state":"snug"},{"pass":{"strand":{"fiber":"grass","length":42},"left":0,"right":6},"state":"snapped"}],"loose_ends":[]},"eggs":2,"outcome":"outgrown"},{"leaf":"teak","moves":[{"miss_leaf":{"side":"left","inset":8,"depth":7}},{"pierce":{"side":"left","inset":10,"depth":7}},{"pierce":{"side":"left","inset":9,"depth":21}},{"pierce":{"side":"left","inset":9,"depth":34}},{"pierce":{"side":"left","inset":10,"depth":48}},{"pierce":{"side":"left","inset":7,"depth":64}},{"pierce":{"side":"left","inset":6,"depth":77}},{"pierce":{"side":"right","inset":7,"depth":7}},{"pierce":{"side":"right","inset":6,"depth":20}},{"miss_leaf":{"side":"right","inset":8,"depth":34}},{"pierce":{"side":"right","inset":9,"depth":34}},{"pierce":{"side":"right","inset":8,"depth":50}},{"pierce":{"side":"right","inset":10,"depth":64}},{"miss_leaf":{"side":"right","inset":10,"depth":78}},{"pierce":{"side":"right","inset":6,"depth":78}},{"thread":{"strand":{"fiber":"cotton","length":41},"left":5,"right":11}},{"tug":[0,"just_right"]},{"thread":{"strand":{"fiber":"cotton","length":43},"left":4,"right":10}},{"tug":[1,"just_right"]},{"thread":{"strand":{"fiber":"cotton","length":35},"left":3,"right":9}},{"tug":[2,"just_right"]},{"thread":{"strand":{"fiber":"cotton","length":38},"left":2,"right":8}},{"tug":[3,"just_right"]},{"miss_hole":{"strand":{"fiber":"grass","length":53},"left":1,"right":7}},{"thread":{"strand":{"fiber":"grass","length":54},"left":0,"right":6}},{"tug":[4,"just_right"]},{"thread":{"strand":{"fiber":"grass","length":43},"left":0,"right":7}},{"tug":[5,"just_right"]},{"miss_hole":{"strand":{"fiber":"grass","length":52},"left":1,"right":8}},{"thread":{"strand":{"fiber":"noodle","length":69},"left":2,"right":9}},{"tug":[6,"just_right"]}],"trials":[{"strain":"inspection","damage":[{"snap":6}]},{"strain":"gust","damage":[]},{"strain":"gust","damage":[]},{"strain":"gust","damage":[{"snap":5}]},{"strain":{"chicks":3},"damage":[]},{"strain":{"chicks":5},"damage":[]},{"strain":{"chicks":7},"damage":[]}],"cradle":{"holes":[{"spot":{"side":"left","inset":10,"depth":7},"is_torn":false},{"spot":{"side":"left","inset":9,"depth":21},"is_torn":false},{"spot":{"side":"left","inset":9,"depth":34},"is_torn":false},{"spot":{"side":"left","inset":10,"depth":48},"is_torn":false},{"spot":{"side":"left","inset":7,"depth":64},"is_torn":false},{"spot":{"side":"left","inset":6,"depth":77},"is_torn":false},{"spot":{"side":"right","inset":7,"depth":7},"is_torn":false},{"spot":{"side":"right","inset":6,"depth":20},"is_torn":false},{"spot":{"side":"right","inset":9,"depth":34},"is_torn":false},{"spot":{"side":"right","inset":8,"depth":50},"is_torn":false},{"spot":{"side":"right","inset":10,"depth":64},"is_torn":false},{"spot":{"side":"right","inset":6,"depth":78},"is_torn":false}],"stitches":[{"pass":{"strand":{"fiber":"cotton","length":41},"left":5,"right":11},"state":"snug"},{"pass":{"strand":{"fiber":"cotton","length":43},"left":4,"right":10},"state":"snug"},{"pass":{"strand":{"fiber":"cotton","length":35},"left":3,"right":9},"state":"snug"},{"pass":{"strand":{"fiber":"cotton","length":38},"left":2,"right":8},"state":"snug"},{"pass":{"strand":{"fiber":"grass","length":54},"left":0,"right":6},"state":"snug"},{"pass":{"strand":{"fiber":"grass","length":43},"left":0,"right":7},"state":"snug"},{"pass":{"strand":{"fiber":"noodle","length":69},"left":2,"right":9},"state":"snapped"}],"loose_ends":[{"strand":{"fiber":"grass","length":53},"left":1,"right":7},{"strand":{"fiber":"grass","length":52},"left":1,"right":8}]},"remains":{"holes":[{"spot":{"side":"left","inset":10,"depth":7},"is_torn":false},{"spot":{"side":"left","inset":9,"depth":21},"is_torn":false},{"spot":{"side":"left","inset":9,"depth":34},"is_torn":false},{"spot":{"side":"left","inset":10,"depth":48},"is_torn":false},{"spot":{"side":"left","inset":7,"depth":64},"is_torn":false},{"spot":{"side":"left","inset":6,"depth":77},"is_torn":false},{"spot":{"side":"right","inset":7,"depth":7},"is_torn":false},{"spot":{"side":"right","inset":6,"depth":20},"is_torn":false},{"spot":{"side":"right","inset":9,"depth":34},"is_torn":false},{"spot":{"side":"right","inset":8,"depth":50},"is_torn":false},{"spot":{"side":"right","inset":10,"depth":64},"is_torn":false},{"spot":{"side":"right","inset":6,"depth":78},"is_torn":false}],"stitches":[{"pass":{"strand":{"fiber":"cotton","length":41},"left":5,"right":11},"state":"snug"},{"pass":{"strand":{"fiber":"cotton","length":43},"left":4,"right":10},"state":"snug"},{"pass":{"strand":{"fiber":"cotton","length":35},"left":3,"right":9},"state":"snug"},{"pass":{"strand":{"fiber":"cotton","length":38},"left":2,"right":8},"state":"snug"},{"pass":{"strand":{"fiber":"grass","length":54},"left":0,"right":6},"state":"snug"},{"pass":{"strand":{"fiber":"grass","length":43},"left":0,"right":7},"state":"snapped"},{"pass":{"strand":{"fiber":"noodle","length":69},"left":2,"right":9},"state":"snapped"}],"loose_ends":[{"strand":{"fiber":"grass","length":53},"left":1,"right":7},{"strand":{"fiber":"grass","length":52},"left":1,"right":8}]},"eggs":2,"outcome":"fledged"}]}
