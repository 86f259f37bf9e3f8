{"skills":{"piercing":51,"threading":51,"tightening":47},"garden":{"beds":[{"plant":"turmeric","seasons_left":0},{"plant":"lemongrass","seasons_left":0},{"plant":"almond","seasons_left":0},{"plant":"lemongrass","seasons_left":0}]},"supplies":{"basket":["grass","grass","grass","grass","grass","grass","grass","grass","grass","grass","grass","grass","grass","grass","grass","grass","grass","grass","grass","grass"],"tray":["grass","grass"]},"mornings_left":3,"sampler":[{"leaf":"turmeric","moves":[{"pierce":{"side":"left","inset":10,"depth":7}},{"pierce":{"side":"left","inset":4,"depth":25}},{"pierce":{"side":"left","inset":14,"depth":40}},{"pierce":{"side":"left","inset":10,"depth":50}},{"pierce":{"side":"left","inset":11,"depth":62}},{"miss_leaf":{"side":"left","inset":14,"depth":79}},{"pierce":{"side":"right","inset":11,"depth":5}},{"pierce":{"side":"right","inset":8,"depth":24}},{"pierce":{"side":"right","inset":9,"depth":40}},{"miss_leaf":{"side":"right","inset":8,"depth":49}},{"pierce":{"side":"right","inset":9,"depth":64}},{"pierce":{"side":"right","inset":11,"depth":77}},{"miss_hole":{"strand":{"fiber":"noodle","length":61},"left":4,"right":9}},{"thread":{"strand":{"fiber":"noodle","length":64},"left":4,"right":8}},{"tug":[0,"too_weak"]},{"thread":{"strand":{"fiber":"noodle","length":52},"left":3,"right":7}},{"tug":[1,"just_right"]},{"thread":{"strand":{"fiber":"grass","length":52},"left":2,"right":7}},{"tug":[2,"too_weak"]},{"thread":{"strand":{"fiber":"grass","length":55},"left":1,"right":6}},{"tug":[3,"too_weak"]},{"thread":{"strand":{"fiber":"grass","length":55},"left":0,"right":5}},{"tug":[4,"too_weak"]}],"trials":[{"strain":"inspection","damage":[{"snap":0},{"snap":1}]}],"cradle":{"holes":[{"spot":{"side":"left","inset":10,"depth":7},"is_torn":false},{"spot":{"side":"left","inset":4,"depth":25},"is_torn":false},{"spot":{"side":"left","inset":14,"depth":40},"is_torn":false},{"spot":{"side":"left","inset":10,"depth":50},"is_torn":false},{"spot":{"side":"left","inset":11,"depth":62},"is_torn":false},{"spot":{"side":"right","inset":11,"depth":5},"is_torn":false},{"spot":{"side":"right","inset":8,"depth":24},"is_torn":false},{"spot":{"side":"right","inset":9,"depth":40},"is_torn":false},{"spot":{"side":"right","inset":9,"depth":64},"is_torn":false},{"spot":{"side":"right","inset":11,"depth":77},"is_torn":false}],"stitches":[{"pass":{"strand":{"fiber":"noodle","length":64},"left":4,"right":8},"state":"snapped"},{"pass":{"strand":{"fiber":"noodle","length":52},"left":3,"right":7},"state":"snapped"},{"pass":{"strand":{"fiber":"grass","length":52},"left":2,"right":7},"state":"slack"},{"pass":{"strand":{"fiber":"grass","length":55},"left":1,"right":6},"state":"slack"},{"pass":{"strand":{"fiber":"grass","length":55},"left":0,"right":5},"state":"slack"}],"loose_ends":[{"strand":{"fiber":"noodle","length":61},"left":4,"right":9}]},"remains":{"holes":[{"spot":{"side":"left","inset":10,"depth":7},"is_torn":false},{"spot":{"side":"left","inset":4,"depth":25},"is_torn":false},{"spot":{"side":"left","inset":14,"depth":40},"is_torn":false},{"spot":{"side":"left","inset":10,"depth":50},"is_torn":false},{"spot":{"side":"left","inset":11,"depth":62},"is_torn":false},{"spot":{"side":"right","inset":11,"depth":5},"is_torn":false},{"spot":{"side":"right","inset":8,"depth":24},"is_torn":false},{"spot":{"side":"right","inset":9,"depth":40},"is_torn":false},{"spot":{"side":"right","inset":9,"depth":64},"is_torn":false},{"spot":{"side":"right","inset":11,"depth":77},"is_torn":false}],"stitches":[{"pass":{"strand":{"fiber":"noodle","length":64},"left":4,"right":8},"state":"snapped"},{"pass":{"strand":{"fiber":"noodle","length":52},"left":3,"right":7},"state":"snapped"},{"pass":{"strand":{"fiber":"grass","length":52},"left":2,"right":7},"state":"slack"},{"pass":{"strand":{"fiber":"grass","length":55},"left":1,"right":6},"state":"slack"},{"pass":{"strand":{"fiber":"grass","length":55},"left":0,"right":5},"state":"slack"}],"loose_ends":[{"strand":{"fiber":"noodle","length":61},"left":4,"right":9}]},"eggs":0,"outcome":"abandoned"},{"leaf":"turmeric","moves":[{"pierce":{"side":"left","inset":11,"depth":11}},{"pierce":{"side":"left","inset":10,"depth":22}},{"pierce":{"side":"left","inset":13,"depth":33}},{"pierce":{"side":"left","inset":13,"depth":50}},{"miss_leaf":{"side":"left","inset":8,"depth":67}},{"miss_leaf":{"side":"left","inset":7,"depth":77}},{"pierce":{"side":"right","inset":8,"depth":10}},{"pierce":{"side":"right","inset":3,"depth":18}},{"pierce":{"side":"right","inset":6,"depth":34}},{"pierce":{"side":"right","inset":3,"depth":51}},{"miss_leaf":{"side":"right","inset":3,"depth":62}},{"pierce":{"side":"right","inset":11,"depth":75}},{"thread":{"strand":{"fiber":"tinsel","length":45},"left":3,"right":8}},{"miss_hole":{"strand":{"fiber":"cotton","length":37},"left":3,"right":7}},{"miss_hole":{"strand":{"fiber":"cotton","length":43},"left":3,"right":7}},{"miss_hole":{"strand":{"fiber":"cotton","length":36},"left":2,"right":6}},{"miss_hole":{"strand":{"fiber":"cotton","length":40},"left":1,"right":5}},{"thread":{"strand":{"fiber":"grass","length":41},"left":0,"right":4}},{"tug":[0,{"too_hard":{"snap":0}}]}],"trials":[{"strain":"inspection","damage":[]}],"cradle":{"holes":[{"spot":{"side":"left","inset":11,"depth":11},"is_torn":false},{"spot":{"side":"left","inset":10,"depth":22},"is_torn":false},{"spot":{"side":"left","inset":13,"depth":33},"is_torn":false},{"spot":{"side":"left","inset":13,"depth":50},"is_torn":false},{"spot":{"side":"right","inset":8,"depth":10},"is_torn":false},{"spot":{"side":"right","inset":3,"depth":18},"is_torn":false},{"spot":{"side":"right","inset":6,"depth":34},"is_torn":false},{"spot":{"side":"right","inset":3,"depth":51},"is_torn":false},{"spot":{"side":"right","inset":11,"depth":75},"is_torn":false}],"stitches":[{"pass":{"strand":{"fiber":"grass","length":41},"left":0,"right":4},"state":"snapped"}],"loose_ends":[{"strand":{"fiber":"tinsel","length":45},"left":3,"right":8},{"strand":{"fiber":"cotton","length":37},"left":3,"right":7},{"strand":{"fiber":"cotton","length":43},"left":3,"right":7},{"strand":{"fiber":"cotton","length":36},"left":2,"right":6},{"strand":{"fiber":"cotton","length":40},"left":1,"right":5}]},"remains":{"holes":[{"spot":{"side":"left","inset":11,"depth":11},"is_torn":false},{"spot":{"side":"left","inset":10,"depth":22},"is_torn":false},{"spot":{"side":"left","inset":13,"depth":33},"is_torn":false},{"spot":{"side":"left","inset":13,"depth":50},"is_torn":false},{"spot":{"side":"right","inset":8,"depth":10},"is_torn":false},{"spot":{"side":"right","inset":3,"depth":18},"is_torn":false},{"spot":{"side":"right","inset":6,"depth":34},"is_torn":false},{"spot":{"side":"right","inset":3,"depth":51},"is_torn":false},{"spot":{"side":"right","inset":11,"depth":75},"is_torn":false}],"stitches":[{"pass":{"strand":{"fiber":"grass","length":41},"left":0,"right":4},"state":"snapped"}],"loose_ends":[{"strand":{"fiber":"tinsel","length":45},"left":3,"right":8},{"strand":{"fiber":"cotton","length":37},"left":3,"right":7},{"strand":{"fiber":"cotton","length":43},"left":3,"right":7},{"strand":{"fiber":"cotton","length":36},"left":2,"right":6},{"strand":{"fiber":"cotton","length":40},"left":1,"right":5}]},"eggs":0,"outcome":"abandoned"},{"leaf":"turmeric","moves":[{"pierce":{"side":"left","inset":11,"depth":10}},{"pierce":{"side":"left","inset":6,"depth":19}},{"miss_leaf":{"side":"left","inset":6,"depth":36}},{"pierce":{"side":"left","inset":8,"depth":34}},{"pierce":{"side":"left","inset":10,"depth":48}},{"pierce":{"side":"left","inset":11,"depth":60}},{"pierce":{"side":"left","inset":9,"depth":76}},{"pierce":{"side":"right","inset":5,"depth":7}},{"miss_leaf":{"side":"right","inset":5,"depth":23}},{"miss_leaf":{"side":"right","inset":7,"depth":24}},{"pierce":{"side":"right","inset":5,"depth":37}},{"pierce":{"side":"right","inset":7,"depth":47}},{"pierce":{"side":"right","inset":10,"depth":62}},{"pierce":{"side":"right","inset":4,"depth":77}},{"thread":{"strand":{"fiber":"rubber_band","length":32},"left":5,"right":10}},{"tug":[0,"just_right"]},{"thread":{"strand":{"fiber":"grass","length":43},"left":4,"right":9}},{"tug":[1,{"too_hard":{"snap":1}}]},{"thread":{"strand":{"fiber":"grass","length":56},"left":3,"right":8}},{"tug":[2,"just_right"]},{"miss_hole":{"strand":{"fiber":"grass","length":48},"left":2,"right":7}},{"miss_hole":{"strand":{"fiber":"grass","length":54},"left":1,"right":6}},{"miss_hole":{"strand":{"fiber":"cotton","length":35},"left":0,"right":6}}],"trials":[{"strain":"inspection","damage":[{"snap":0}]}],"cradle":{"holes":[{"spot":{"side":"left","inset":11,"depth":10},"is_torn":false},{"spot":{"side":"left","inset":6,"depth":19},"is_torn":false},{"spot":{"side":"left","inset":8,"depth":34},"is_torn":false},{"spot":{"side":"left","inset":10,"depth":48},"is_torn":false},{"spot":{"side":"left","inset":11,"depth":60},"is_torn":false},{"spot":{"side":"left","inset":9,"depth":76},"is_torn":false},{"spot":{"side":"right","inset":5,"depth":7},"is_torn":false},{"spot":{"side":"right","inset":5,"depth":37},"is_torn":false},{"spot":{"side":"right","inset":7,"depth":47},"is_torn":false},{"spot":{"side":"right","inset":10,"depth":62},"is_torn":false},{"spot":{"side":"right","inset":4,"depth":77},"is_torn":false}],"stitches":[{"pass":{"strand":{"fiber":"rubber_band","length":32},"left":5,"right":10},"state":"snapped"},{"pass":{"strand":{"fiber":"grass","length":43},"left":4,"right":9},"state":"snapped"},{"pass":{"strand":{"fiber":"grass","length":56},"left":3,"right":8},"state":"snug"}],"loose_ends":[{"strand":{"fiber":"grass","length":48},"left":2,"right":7},{"strand":{"fiber":"grass","length":54},"left":1,"right":6},{"strand":{"fiber":"cotton","length":35},"left":0,"right":6}]},"remains":{"holes":[{"spot":{"side":"left","inset":11,"depth":10},"is_torn":false},{"spot":{"side":"left","inset":6,"depth":19},"is_torn":false},{"spot":{"side":"left","inset":8,"depth":34},"is_torn":false},{"spot":{"side":"left","inset":10,"depth":48},"is_torn":false},{"spot":{"side":"left","inset":11,"depth":60},"is_torn":false},{"spot":{"side":"left","inset":9,"depth":76},"is_torn":false},{"spot":{"side":"right","inset":5,"depth":7},"is_torn":false},{"spot":{"side":"right","inset":5,"depth":37},"is_torn":false},{"spot":{"side":"right","inset":7,"depth":47},"is_torn":false},{"spot":{"side":"right","inset":10,"depth":62},"is_torn":false},{"spot":{"side":"right","inset":4,"depth":77},"is_torn":false}],"stitches":[{"pass":{"strand":{"fiber":"rubber_band","length":32},"left":5,"right":10},"state":"snapped"},{"pass":{"strand":{"fiber":"grass","length":43},"left":4,"right":9},"state":"snapped"},{"pass":{"strand":{"fiber":"grass","length":56},"left":3,"right":8},"state":"snug"}],"loose_ends":[{"strand":{"fiber":"grass","length":48},"left":2,"right":7},{"strand":{"fiber":"grass","length":54},"left":1,"right":6},{"strand":{"fiber":"cotton","length":35},"left":0,"right":6}]},"eggs":0,"outcome":"abandoned"},{"leaf":"almond","moves":[{"pierce":{"side":"left","inset":6,"depth":7}},{"pierce":{"side":"left","inset":6,"depth":20}},{"pierce":{"side":"left","inset":6,"depth":36}},{"pierce":{"side":"left","inset":11,"depth":49}},{"miss_leaf":{"side":"left","inset":7,"depth":65}},{"miss_leaf":{"side":"left","inset":9,"depth":63}},{"miss_leaf":{"side":"left","inset":11,"depth":76}},{"pierce":{"side":"left","inset":8,"depth":76}},{"pierce":{"side":"right","inset":6,"depth":5}},{"miss_leaf":{"side":"right","inset":6,"depth":23}},{"pierce":{"side":"right","inset":7,"depth":19}},{"pierce":{"side":"right","inset":8,"depth":36}},{"pierce":{"side":"right","inset":9,"depth":48}},{"pierce":{"side":"right","inset":9,"depth":63}},{"pierce":{"side":"right","inset":10,"depth":76}},{"thread":{"strand":{"fiber":"licorice","length":59},"left":4,"right":10}},{"tug":[0,"too_weak"]},{"tug":[0,"just_right"]},{"thread":{"strand":{"fiber":"grass","length":42},"left":4,"right":9}},{"tug":[1,"just_right"]},{"thread":{"strand":{"fiber":"grass","length":55},"left":3,"right":8}},{"tug":[2,"just_right"]},{"miss_hole":{"strand":{"fiber":"grass","length":57},"left":2,"right":7}},{"thread":{"strand":{"fiber":"grass","length":40},"left":1,"right":6}},{"tug":[3,{"too_hard":{"snap":3}}]},{"thread":{"strand":{"fiber":"grass","length":50},"left":0,"right":5}},{"tug":[4,"just_right"]}],"trials":[{"strain":"inspection","damage":[{"snap":0}]}],"cradle":{"holes":[{"spot":{"side":"left","inset":6,"depth":7},"is_torn":false},{"spot":{"side":"left","inset":6,"depth":20},"is_torn":false},{"spot":{"side":"left","inset":6,"depth":36},"is_torn":false},{"spot":{"side":"left","inset":11,"depth":49},"is_torn":false},{"spot":{"side":"left","inset":8,"depth":76},"is_torn":false},{"spot":{"side":"right","inset":6,"depth":5},"is_torn":false},{"spot":{"side":"right","inset":7,"depth":19},"is_torn":false},{"spot":{"side":"right","inset":8,"depth":36},"is_torn":false},{"spot":{"side":"right","inset":9,"depth":48},"is_torn":false},{"spot":{"side":"right","inset":9,"depth":63},"is_torn":false},{"spot":{"side":"right","inset":10,"depth":76},"is_torn":false}],"stitches":[{"pass":{"strand":{"fiber":"licorice","length":59},"left":4,"right":10},"state":"snapped"},{"pass":{"strand":{"fiber":"grass","length":42},"left":4,"right":9},"state":"snug"},{"pass":{"strand":{"fiber":"grass","length":55},"left":3,"right":8},"state":"snug"},{"pass":{"strand":{"fiber":"grass","length":40},"left":1,"right":6},"state":"snapped"},{"pass":{"strand":{"fiber":"grass","length":50},"left":0,"right":5},"state":"snug"}],"loose_ends":[{"strand":{"fiber":"grass","length":57},"left":2,"right":7}]},"remains":{"holes":[{"spot":{"side":"left","inset":6,"depth":7},"is_torn":false},{"spot":{"side":"left","inset":6,"depth":20},"is_torn":false},{"spot":{"side":"left","inset":6,"depth":36},"is_torn":false},{"spot":{"side":"left","inset":11,"depth":49},"is_torn":false},{"spot":{"side":"left","inset":8,"depth":76},"is_torn":false},{"spot":{"side":"right","inset":6,"depth":5},"is_torn":false},{"spot":{"side":"right","inset":7,"depth":19},"is_torn":false},{"spot":{"side":"right","inset":8,"depth":36},"is_torn":false},{"spot":{"side":"right","inset":9,"depth":48},"is_torn":false},{"spot":{"side":"right","inset":9,"depth":63},"is_torn":false},{"spot":{"side":"right","inset":10,"depth":76},"is_torn":false}],"stitches":[{"pass":{"strand":{"fiber":"licorice","length":59},"left":4,"right":10},"state":"snapped"},{"pass":{"strand":{"fiber":"grass","length":42},"left":4,"right":9},"state":"snug"},{"pass":{"strand":{"fiber":"grass","length":55},"left":3,"right":8},"state":"snug"},{"pass":{"strand":{"fiber":"grass","length":40},"left":1,"right":6},"state":"snapped"},{"pass":{"strand":{"fiber":"grass","length":50},"left":0,"right":5},"state":"snug"}],"loose_ends":[{"strand":{"fiber":"grass","length":57},"left":2,"right":7}]},"eggs":0,"outcome":"abandoned"},{"leaf":"almond","moves":[{"pierce":{"side":"left","inset":6,"depth":6}},{"pierce":{"side":"left","inset":10,"depth":21}},{"miss_leaf":{"side":"left","inset":10,"depth":36}},{"miss_leaf":{"side":"left","inset":6,"depth":36}},{"miss_leaf":{"side":"left","inset":6,"depth":48}},{"pierce":{"side":"left","inset":8,"depth":50}},{"miss_leaf":{"side":"left","inset":9,"depth":61}},{"pierce":{"side":"left","inset":6,"depth":61}},{"pierce":{"side":"left","inset":8,"depth":79}},{"pierce":{"side":"right","inset":6,"depth":9}},{"pierce":{"side":"right","inset":10,"depth":19}},{"pierce":{"side":"right","inset":9,"depth":37}},{"pierce":{"side":"right","inset":7,"depth":50}},{"pierce":{"side":"right","inset":8,"depth":63}},{"pierce":{"side":"right","inset":7,"depth":77}},{"thread":{"strand":{"fiber":"grass","length":41},"left":4,"right":10}},{"tug":[0,"just_right"]},{"thread":{"strand":{"fiber":"grass","length":52},"left":3,"right":9}},{"tug":[1,"just_right"]},{"miss_hole":{"strand":{"fiber":"grass","length":46},"left":2,"right":8}},{"thread":{"strand":{"fiber":"grass","length":57},"left":1,"right":7}},{"tug":[2,"just_right"]},{"thread":{"strand":{"fiber":"grass","length":53},"left":1,"right":6}},{"tug":[3,"just_right"]},{"thread":{"strand":{"fiber":"grass","length":42},"left":0,"right":5}},{"tug":[4,"just_right"]}],"trials":[{"strain":"inspection","damage":[]},{"strain":"gust","damage":[]},{"strain":"gust","damage":[]},{"strain":"gust","damage":[]},{"strain":{"chicks":3},"damage":[]},{"strain":{"chicks":5},"damage":[]},{"strain":{"chicks":7},"damage":[]}],"cradle":{"holes":[{"spot":{"side":"left","inset":6,"depth":6},"is_torn":false},{"spot":{"side":"left","inset":10,"depth":21},"is_torn":false},{"spot":{"side":"left","inset":8,"depth":50},"is_torn":false},{"spot":{"side":"left","inset":6,"depth":61},"is_torn":false},{"spot":{"side":"left","inset":8,"depth":79},"is_torn":false},{"spot":{"side":"right","inset":6,"depth":9},"is_torn":false},{"spot":{"side":"right","inset":10,"depth":19},"is_torn":false},{"spot":{"side":"right","inset":9,"depth":37},"is_torn":false},{"spot":{"side":"right","inset":7,"depth":50},"is_torn":false},{"spot":{"side":"right","inset":8,"depth":63},"is_torn":false},{"spot":{"side":"right","inset":7,"depth":77},"is_torn":false}],"stitches":[{"pass":{"strand":{"fiber":"grass","length":41},"left":4,"right":10},"state":"snug"},{"pass":{"strand":{"fiber":"grass","length":52},"left":3,"right":9},"state":"snug"},{"pass":{"strand":{"fiber":"grass","length":57},"left":1,"right":7},"state":"snug"},{"pass":{"strand":{"fiber":"grass","length":53},"left":1,"right":6},"state":"snug"},{"pass":{"strand":{"fiber":"grass","length":42},"left":0,"right":5},"state":"snug"}],"loose_ends":[{"strand":{"fiber":"grass","length":46},"left":2,"right":8}]},"remains":{"holes":[{"spot":{"side":"left","inset":6,"depth":6},"is_torn":false},{"spot":{"side":"left","inset":10,"depth":21},"is_torn":false},{"spot":{"side":"left","inset":8,"depth":50},"is_torn":false},{"spot":{"side":"left","inset":6,"depth":61},"is_torn":false},{"spot":{"side":"left","inset":8,"depth":79},"is_torn":false},{"spot":{"side":"right","inset":6,"depth":9},"is_torn":false},{"spot":{"side":"right","inset":10,"depth":19},"is_torn":false},{"spot":{"side":"right","inset":9,"depth":37},"is_torn":false},{"spot":{"side":"right","inset":7,"depth":50},"is_torn":false},{"spot":{"side":"right","inset":8,"depth":63},"is_torn":false},{"spot":{"side":"right","inset":7,"depth":77},"is_torn":false}],"stitches":[{"pass":{"strand":{"fiber":"grass","length":41},"left":4,"right":10},"state":"snug"},{"pass":{"strand":{"fiber":"grass","length":52},"left":3,"right":9},"state":"snug"},{"pass":{"strand":{"fiber":"grass","length":57},"left":1,"right":7},"state":"snug"},{"pass":{"strand":{"fiber":"grass","length":53},"left":1,"right":6},"state":"snug"},{"pass":{"strand":{"fiber":"grass","length":42},"left":0,"right":5},"state":"snug"}],"loose_ends":[{"strand":{"fiber":"grass","length":46},"left":2,"right":8}]},"eggs":2,"outcome":"fledged"}]}
