{"skills":{"piercing":29,"threading":29,"tightening":29},"garden":{"beds":[{"plant":"turmeric","seasons_left":0},{"plant":"lemongrass","seasons_left":0},null,null]},"supplies":{"basket":["cotton","cotton","grass","grass","grass"],"tray":["grass","grass"]},"mornings_left":3,"sampler":[{"leaf":"turmeric","moves":[{"pierce":{"side":"left","inset":10,"depth":4}},{"pierce":{"side":"left","inset":12,"depth":19}},{"miss_leaf":{"side":"left","inset":8,"depth":35}},{"pierce":{"side":"left","inset":11,"depth":48}},{"pierce":{"side":"left","inset":10,"depth":67}},{"pierce":{"side":"left","inset":5,"depth":80}},{"miss_leaf":{"side":"right","inset":11,"depth":4}},{"pierce":{"side":"right","inset":11,"depth":18}},{"pierce":{"side":"right","inset":12,"depth":33}},{"pierce":{"side":"right","inset":13,"depth":45}},{"pierce":{"side":"right","inset":9,"depth":60}},{"miss_leaf":{"side":"right","inset":3,"depth":77}},{"miss_hole":{"strand":{"fiber":"noodle","length":70},"left":4,"right":8}},{"thread":{"strand":{"fiber":"noodle","length":63},"left":3,"right":8}},{"tug":[0,"just_right"]},{"thread":{"strand":{"fiber":"noodle","length":66},"left":2,"right":7}},{"tug":[1,"just_right"]},{"thread":{"strand":{"fiber":"grass","length":53},"left":2,"right":6}},{"tug":[2,{"too_hard":{"snap":2}}]},{"miss_hole":{"strand":{"fiber":"grass","length":54},"left":1,"right":5}},{"thread":{"strand":{"fiber":"grass","length":48},"left":0,"right":5}},{"tug":[3,"just_right"]}],"trials":[{"strain":"inspection","damage":[{"snap":0},{"snap":1}]}],"cradle":{"holes":[{"spot":{"side":"left","inset":10,"depth":4},"is_torn":false},{"spot":{"side":"left","inset":12,"depth":19},"is_torn":false},{"spot":{"side":"left","inset":11,"depth":48},"is_torn":false},{"spot":{"side":"left","inset":10,"depth":67},"is_torn":false},{"spot":{"side":"left","inset":5,"depth":80},"is_torn":false},{"spot":{"side":"right","inset":11,"depth":18},"is_torn":false},{"spot":{"side":"right","inset":12,"depth":33},"is_torn":false},{"spot":{"side":"right","inset":13,"depth":45},"is_torn":false},{"spot":{"side":"right","inset":9,"depth":60},"is_torn":false}],"stitches":[{"pass":{"strand":{"fiber":"noodle","length":63},"left":3,"right":8},"state":"snapped"},{"pass":{"strand":{"fiber":"noodle","length":66},"left":2,"right":7},"state":"snapped"},{"pass":{"strand":{"fiber":"grass","length":53},"left":2,"right":6},"state":"snapped"},{"pass":{"strand":{"fiber":"grass","length":48},"left":0,"right":5},"state":"snug"}],"loose_ends":[{"strand":{"fiber":"noodle","length":70},"left":4,"right":8},{"strand":{"fiber":"grass","length":54},"left":1,"right":5}]},"remains":{"holes":[{"spot":{"side":"left","inset":10,"depth":4},"is_torn":false},{"spot":{"side":"left","inset":12,"depth":19},"is_torn":false},{"spot":{"side":"left","inset":11,"depth":48},"is_torn":false},{"spot":{"side":"left","inset":10,"depth":67},"is_torn":false},{"spot":{"side":"left","inset":5,"depth":80},"is_torn":false},{"spot":{"side":"right","inset":11,"depth":18},"is_torn":false},{"spot":{"side":"right","inset":12,"depth":33},"is_torn":false},{"spot":{"side":"right","inset":13,"depth":45},"is_torn":false},{"spot":{"side":"right","inset":9,"depth":60},"is_torn":false}],"stitches":[{"pass":{"strand":{"fiber":"noodle","length":63},"left":3,"right":8},"state":"snapped"},{"pass":{"strand":{"fiber":"noodle","length":66},"left":2,"right":7},"state":"snapped"},{"pass":{"strand":{"fiber":"grass","length":53},"left":2,"right":6},"state":"snapped"},{"pass":{"strand":{"fiber":"grass","length":48},"left":0,"right":5},"state":"snug"}],"loose_ends":[{"strand":{"fiber":"noodle","length":70},"left":4,"right":8},{"strand":{"fiber":"grass","length":54},"left":1,"right":5}]},"eggs":0,"outcome":"abandoned"},{"leaf":"turmeric","moves":[{"pierce":{"side":"left","inset":9,"depth":10}},{"pierce":{"side":"left","inset":5,"depth":24}},{"pierce":{"side":"left","inset":6,"depth":35}},{"pierce":{"side":"left","inset":8,"depth":46}},{"pierce":{"side":"left","inset":7,"depth":65}},{"pierce":{"side":"left","inset":12,"depth":78}},{"pierce":{"side":"right","inset":11,"depth":6}},{"pierce":{"side":"right","inset":5,"depth":18}},{"pierce":{"side":"right","inset":5,"depth":35}},{"pierce":{"side":"right","inset":6,"depth":48}},{"pierce":{"side":"right","inset":4,"depth":65}},{"miss_leaf":{"side":"right","inset":5,"depth":78}},{"miss_leaf":{"side":"right","inset":8,"depth":74}},{"thread":{"strand":{"fiber":"tinsel","length":64},"left":5,"right":10}},{"tug":[0,"just_right"]},{"thread":{"strand":{"fiber":"grass","length":51},"left":4,"right":10}},{"tug":[1,"just_right"]},{"thread":{"strand":{"fiber":"grass","length":54},"left":3,"right":9}},{"tug":[2,"just_right"]},{"thread":{"strand":{"fiber":"grass","length":53},"left":2,"right":8}},{"tug":[3,"too_weak"]},{"tug":[3,"just_right"]},{"thread":{"strand":{"fiber":"grass","length":54},"left":1,"right":7}},{"tug":[4,"just_right"]},{"thread":{"strand":{"fiber":"grass","length":48},"left":0,"right":6}},{"tug":[5,"just_right"]}],"trials":[{"strain":"inspection","damage":[{"snap":0}]},{"strain":"gust","damage":[{"snap":3}]},{"strain":"gust","damage":[{"tear":10}]}],"cradle":{"holes":[{"spot":{"side":"left","inset":9,"depth":10},"is_torn":false},{"spot":{"side":"left","inset":5,"depth":24},"is_torn":false},{"spot":{"side":"left","inset":6,"depth":35},"is_torn":false},{"spot":{"side":"left","inset":8,"depth":46},"is_torn":false},{"spot":{"side":"left","inset":7,"depth":65},"is_torn":false},{"spot":{"side":"left","inset":12,"depth":78},"is_torn":false},{"spot":{"side":"right","inset":11,"depth":6},"is_torn":false},{"spot":{"side":"right","inset":5,"depth":18},"is_torn":false},{"spot":{"side":"right","inset":5,"depth":35},"is_torn":false},{"spot":{"side":"right","inset":6,"depth":48},"is_torn":false},{"spot":{"side":"right","inset":4,"depth":65},"is_torn":false}],"stitches":[{"pass":{"strand":{"fiber":"tinsel","length":64},"left":5,"right":10},"state":"snapped"},{"pass":{"strand":{"fiber":"grass","length":51},"left":4,"right":10},"state":"snug"},{"pass":{"strand":{"fiber":"grass","length":54},"left":3,"right":9},"state":"snug"},{"pass":{"strand":{"fiber":"grass","length":53},"left":2,"right":8},"state":"snug"},{"pass":{"strand":{"fiber":"grass","length":54},"left":1,"right":7},"state":"snug"},{"pass":{"strand":{"fiber":"grass","length":48},"left":0,"right":6},"state":"snug"}],"loose_ends":[]},"remains":{"holes":[{"spot":{"side":"left","inset":9,"depth":10},"is_torn":false},{"spot":{"side":"left","inset":5,"depth":24},"is_torn":false},{"spot":{"side":"left","inset":6,"depth":35},"is_torn":false},{"spot":{"side":"left","inset":8,"depth":46},"is_torn":false},{"spot":{"side":"left","inset":7,"depth":65},"is_torn":false},{"spot":{"side":"left","inset":12,"depth":78},"is_torn":false},{"spot":{"side":"right","inset":11,"depth":6},"is_torn":false},{"spot":{"side":"right","inset":5,"depth":18},"is_torn":false},{"spot":{"side":"right","inset":5,"depth":35},"is_torn":false},{"spot":{"side":"right","inset":6,"depth":48},"is_torn":false},{"spot":{"side":"right","inset":4,"depth":65},"is_torn":true}],"stitches":[{"pass":{"strand":{"fiber":"tinsel","length":64},"left":5,"right":10},"state":"snapped"},{"pass":{"strand":{"fiber":"grass","length":51},"left":4,"right":10},"state":"torn"},{"pass":{"strand":{"fiber":"grass","length":54},"left":3,"right":9},"state":"snug"},{"pass":{"strand":{"fiber":"grass","length":53},"left":2,"right":8},"state":"snapped"},{"pass":{"strand":{"fiber":"grass","length":54},"left":1,"right":7},"state":"snug"},{"pass":{"strand":{"fiber":"grass","length":48},"left":0,"right":6},"state":"snug"}],"loose_ends":[]},"eggs":2,"outcome":"blown_open"}],"handovers":[]}
