{"skills":{"piercing":13,"threading":19,"tightening":11},"garden":{"beds":[{"plant":"almond","seasons_left":0},{"plant":"lemongrass","seasons_left":0},{"plant":"teak","seasons_left":0},{"plant":"cotton","seasons_left":0}]},"supplies":{"basket":["silk","grass","grass","grass","grass","grass","grass"],"tray":["cotton","cotton"]},"mornings_left":3,"sampler":[{"leaf":"teak","moves":[{"pierce":{"side":"left","inset":8,"depth":7}},{"pierce":{"side":"right","inset":8,"depth":7}},{"thread":{"strand":{"fiber":"grass","length":36},"left":0,"right":1}},{"tug":[0,"just_right"]}],"trials":[{"strain":"inspection","damage":[]}],"cradle":{"holes":[{"spot":{"side":"left","inset":8,"depth":7},"is_torn":false},{"spot":{"side":"right","inset":8,"depth":7},"is_torn":false}],"stitches":[{"pass":{"strand":{"fiber":"grass","length":36},"left":0,"right":1},"state":"snug"}],"loose_ends":[]},"remains":{"holes":[{"spot":{"side":"left","inset":8,"depth":7},"is_torn":false},{"spot":{"side":"right","inset":8,"depth":7},"is_torn":false}],"stitches":[{"pass":{"strand":{"fiber":"grass","length":36},"left":0,"right":1},"state":"snug"}],"loose_ends":[]},"eggs":0,"outcome":"abandoned"},{"leaf":"teak","moves":[{"pierce":{"side":"left","inset":8,"depth":7}},{"pierce":{"side":"right","inset":8,"depth":7}},{"thread":{"strand":{"fiber":"grass","length":36},"left":0,"right":1}},{"tug":[0,"just_right"]},{"pierce":{"side":"left","inset":8,"depth":21}},{"pierce":{"side":"right","inset":8,"depth":21}},{"thread":{"strand":{"fiber":"grass","length":36},"left":2,"right":3}},{"tug":[1,"just_right"]},{"pierce":{"side":"left","inset":8,"depth":35}},{"pierce":{"side":"right","inset":8,"depth":35}},{"thread":{"strand":{"fiber":"grass","length":36},"left":4,"right":5}},{"tug":[2,"just_right"]},{"pierce":{"side":"left","inset":8,"depth":49}},{"pierce":{"side":"right","inset":8,"depth":49}},{"thread":{"strand":{"fiber":"grass","length":36},"left":6,"right":7}},{"tug":[3,"just_right"]},{"pierce":{"side":"left","inset":8,"depth":63}},{"pierce":{"side":"right","inset":8,"depth":63}},{"thread":{"strand":{"fiber":"grass","length":36},"left":8,"right":9}},{"tug":[4,"just_right"]},{"pierce":{"side":"left","inset":8,"depth":77}},{"pierce":{"side":"right","inset":8,"depth":77}},{"thread":{"strand":{"fiber":"grass","length":36},"left":10,"right":11}},{"tug":[5,"just_right"]}],"trials":[{"strain":"inspection","damage":[]},{"strain":"gust","damage":[]},{"strain":"gust","damage":[]},{"strain":"gust","damage":[]},{"strain":{"chicks":3},"damage":[]},{"strain":{"chicks":5},"damage":[]},{"strain":{"chicks":7},"damage":[]}],"cradle":{"holes":[{"spot":{"side":"left","inset":8,"depth":7},"is_torn":false},{"spot":{"side":"right","inset":8,"depth":7},"is_torn":false},{"spot":{"side":"left","inset":8,"depth":21},"is_torn":false},{"spot":{"side":"right","inset":8,"depth":21},"is_torn":false},{"spot":{"side":"left","inset":8,"depth":35},"is_torn":false},{"spot":{"side":"right","inset":8,"depth":35},"is_torn":false},{"spot":{"side":"left","inset":8,"depth":49},"is_torn":false},{"spot":{"side":"right","inset":8,"depth":49},"is_torn":false},{"spot":{"side":"left","inset":8,"depth":63},"is_torn":false},{"spot":{"side":"right","inset":8,"depth":63},"is_torn":false},{"spot":{"side":"left","inset":8,"depth":77},"is_torn":false},{"spot":{"side":"right","inset":8,"depth":77},"is_torn":false}],"stitches":[{"pass":{"strand":{"fiber":"grass","length":36},"left":0,"right":1},"state":"snug"},{"pass":{"strand":{"fiber":"grass","length":36},"left":2,"right":3},"state":"snug"},{"pass":{"strand":{"fiber":"grass","length":36},"left":4,"right":5},"state":"snug"},{"pass":{"strand":{"fiber":"grass","length":36},"left":6,"right":7},"state":"snug"},{"pass":{"strand":{"fiber":"grass","length":36},"left":8,"right":9},"state":"snug"},{"pass":{"strand":{"fiber":"grass","length":36},"left":10,"right":11},"state":"snug"}],"loose_ends":[]},"remains":{"holes":[{"spot":{"side":"left","inset":8,"depth":7},"is_torn":false},{"spot":{"side":"right","inset":8,"depth":7},"is_torn":false},{"spot":{"side":"left","inset":8,"depth":21},"is_torn":false},{"spot":{"side":"right","inset":8,"depth":21},"is_torn":false},{"spot":{"side":"left","inset":8,"depth":35},"is_torn":false},{"spot":{"side":"right","inset":8,"depth":35},"is_torn":false},{"spot":{"side":"left","inset":8,"depth":49},"is_torn":false},{"spot":{"side":"right","inset":8,"depth":49},"is_torn":false},{"spot":{"side":"left","inset":8,"depth":63},"is_torn":false},{"spot":{"side":"right","inset":8,"depth":63},"is_torn":false},{"spot":{"side":"left","inset":8,"depth":77},"is_torn":false},{"spot":{"side":"right","inset":8,"depth":77},"is_torn":false}],"stitches":[{"pass":{"strand":{"fiber":"grass","length":36},"left":0,"right":1},"state":"snug"},{"pass":{"strand":{"fiber":"grass","length":36},"left":2,"right":3},"state":"snug"},{"pass":{"strand":{"fiber":"grass","length":36},"left":4,"right":5},"state":"snug"},{"pass":{"strand":{"fiber":"grass","length":36},"left":6,"right":7},"state":"snug"},{"pass":{"strand":{"fiber":"grass","length":36},"left":8,"right":9},"state":"snug"},{"pass":{"strand":{"fiber":"grass","length":36},"left":10,"right":11},"state":"snug"}],"loose_ends":[]},"eggs":2,"outcome":"fledged"},{"leaf":"teak","moves":[{"pierce":{"side":"left","inset":8,"depth":7}},{"pierce":{"side":"right","inset":8,"depth":7}},{"thread":{"strand":{"fiber":"silk","length":36},"left":0,"right":1}},{"tug":[0,"just_right"]},{"pierce":{"side":"left","inset":8,"depth":21}},{"pierce":{"side":"right","inset":8,"depth":21}},{"thread":{"strand":{"fiber":"silk","length":36},"left":2,"right":3}},{"tug":[1,"just_right"]},{"pierce":{"side":"left","inset":8,"depth":35}},{"pierce":{"side":"right","inset":8,"depth":35}},{"thread":{"strand":{"fiber":"silk","length":36},"left":4,"right":5}},{"tug":[2,"just_right"]},{"pierce":{"side":"left","inset":8,"depth":49}},{"pierce":{"side":"right","inset":8,"depth":49}},{"thread":{"strand":{"fiber":"silk","length":36},"left":6,"right":7}},{"tug":[3,"just_right"]},{"pierce":{"side":"left","inset":8,"depth":63}},{"pierce":{"side":"right","inset":8,"depth":63}},{"thread":{"strand":{"fiber":"silk","length":36},"left":8,"right":9}},{"tug":[4,"just_right"]},{"pierce":{"side":"left","inset":8,"depth":77}},{"pierce":{"side":"right","inset":8,"depth":77}},{"thread":{"strand":{"fiber":"silk","length":36},"left":10,"right":11}},{"tug":[5,"just_right"]},{"pierce":{"side":"left","inset":8,"depth":35}},{"pierce":{"side":"right","inset":8,"depth":35}},{"thread":{"strand":{"fiber":"silk","length":36},"left":12,"right":13}},{"tug":[6,"just_right"]},{"thread":{"strand":{"fiber":"cotton","length":36},"left":0,"right":1}},{"tug":[7,"just_right"]},{"thread":{"strand":{"fiber":"cotton","length":36},"left":0,"right":1}},{"tug":[8,"just_right"]}],"trials":[{"strain":"inspection","damage":[]},{"strain":"gust","damage":[]},{"strain":"gust","damage":[]},{"strain":"gust","damage":[]},{"strain":{"chicks":3},"damage":[]},{"strain":{"chicks":5},"damage":[]},{"strain":{"chicks":7},"damage":[]}],"cradle":{"holes":[{"spot":{"side":"left","inset":8,"depth":7},"is_torn":false},{"spot":{"side":"right","inset":8,"depth":7},"is_torn":false},{"spot":{"side":"left","inset":8,"depth":21},"is_torn":false},{"spot":{"side":"right","inset":8,"depth":21},"is_torn":false},{"spot":{"side":"left","inset":8,"depth":35},"is_torn":false},{"spot":{"side":"right","inset":8,"depth":35},"is_torn":false},{"spot":{"side":"left","inset":8,"depth":49},"is_torn":false},{"spot":{"side":"right","inset":8,"depth":49},"is_torn":false},{"spot":{"side":"left","inset":8,"depth":63},"is_torn":false},{"spot":{"side":"right","inset":8,"depth":63},"is_torn":false},{"spot":{"side":"left","inset":8,"depth":77},"is_torn":false},{"spot":{"side":"right","inset":8,"depth":77},"is_torn":false},{"spot":{"side":"left","inset":8,"depth":35},"is_torn":false},{"spot":{"side":"right","inset":8,"depth":35},"is_torn":false}],"stitches":[{"pass":{"strand":{"fiber":"silk","length":36},"left":0,"right":1},"state":"snug"},{"pass":{"strand":{"fiber":"silk","length":36},"left":2,"right":3},"state":"snug"},{"pass":{"strand":{"fiber":"silk","length":36},"left":4,"right":5},"state":"snug"},{"pass":{"strand":{"fiber":"silk","length":36},"left":6,"right":7},"state":"snug"},{"pass":{"strand":{"fiber":"silk","length":36},"left":8,"right":9},"state":"snug"},{"pass":{"strand":{"fiber":"silk","length":36},"left":10,"right":11},"state":"snug"},{"pass":{"strand":{"fiber":"silk","length":36},"left":12,"right":13},"state":"snug"},{"pass":{"strand":{"fiber":"cotton","length":36},"left":0,"right":1},"state":"snug"},{"pass":{"strand":{"fiber":"cotton","length":36},"left":0,"right":1},"state":"snug"}],"loose_ends":[]},"remains":{"holes":[{"spot":{"side":"left","inset":8,"depth":7},"is_torn":false},{"spot":{"side":"right","inset":8,"depth":7},"is_torn":false},{"spot":{"side":"left","inset":8,"depth":21},"is_torn":false},{"spot":{"side":"right","inset":8,"depth":21},"is_torn":false},{"spot":{"side":"left","inset":8,"depth":35},"is_torn":false},{"spot":{"side":"right","inset":8,"depth":35},"is_torn":false},{"spot":{"side":"left","inset":8,"depth":49},"is_torn":false},{"spot":{"side":"right","inset":8,"depth":49},"is_torn":false},{"spot":{"side":"left","inset":8,"depth":63},"is_torn":false},{"spot":{"side":"right","inset":8,"depth":63},"is_torn":false},{"spot":{"side":"left","inset":8,"depth":77},"is_torn":false},{"spot":{"side":"right","inset":8,"depth":77},"is_torn":false},{"spot":{"side":"left","inset":8,"depth":35},"is_torn":false},{"spot":{"side":"right","inset":8,"depth":35},"is_torn":false}],"stitches":[{"pass":{"strand":{"fiber":"silk","length":36},"left":0,"right":1},"state":"snug"},{"pass":{"strand":{"fiber":"silk","length":36},"left":2,"right":3},"state":"snug"},{"pass":{"strand":{"fiber":"silk","length":36},"left":4,"right":5},"state":"snug"},{"pass":{"strand":{"fiber":"silk","length":36},"left":6,"right":7},"state":"snug"},{"pass":{"strand":{"fiber":"silk","length":36},"left":8,"right":9},"state":"snug"},{"pass":{"strand":{"fiber":"silk","length":36},"left":10,"right":11},"state":"snug"},{"pass":{"strand":{"fiber":"silk","length":36},"left":12,"right":13},"state":"snug"},{"pass":{"strand":{"fiber":"cotton","length":36},"left":0,"right":1},"state":"snug"},{"pass":{"strand":{"fiber":"cotton","length":36},"left":0,"right":1},"state":"snug"}],"loose_ends":[]},"eggs":4,"outcome":"fledged"},{"leaf":"teak","moves":[{"miss_leaf":{"side":"left","inset":4,"depth":10}},{"miss_leaf":{"side":"left","inset":4,"depth":26}},{"pierce":{"side":"left","inset":5,"depth":36}},{"pierce":{"side":"left","inset":6,"depth":50}},{"pierce":{"side":"left","inset":5,"depth":60}},{"miss_leaf":{"side":"left","inset":3,"depth":77}},{"miss_leaf":{"side":"right","inset":7,"depth":10}},{"miss_leaf":{"side":"right","inset":14,"depth":19}},{"pierce":{"side":"right","inset":8,"depth":33}},{"miss_leaf":{"side":"right","inset":9,"depth":54}},{"pierce":{"side":"right","inset":11,"depth":62}},{"miss_leaf":{"side":"right","inset":5,"depth":77}},{"thread":{"strand":{"fiber":"licorice","length":45},"left":2,"right":4}},{"tug":[0,"too_weak"]},{"miss_hole":{"strand":{"fiber":"licorice","length":57},"left":1,"right":4}},{"thread":{"strand":{"fiber":"licorice","length":58},"left":0,"right":3}},{"tug":[1,"just_right"]}],"trials":[{"strain":"inspection","damage":[{"snap":0},{"snap":1}]}],"cradle":{"holes":[{"spot":{"side":"left","inset":5,"depth":36},"is_torn":false},{"spot":{"side":"left","inset":6,"depth":50},"is_torn":false},{"spot":{"side":"left","inset":5,"depth":60},"is_torn":false},{"spot":{"side":"right","inset":8,"depth":33},"is_torn":false},{"spot":{"side":"right","inset":11,"depth":62},"is_torn":false}],"stitches":[{"pass":{"strand":{"fiber":"licorice","length":45},"left":2,"right":4},"state":"snapped"},{"pass":{"strand":{"fiber":"licorice","length":58},"left":0,"right":3},"state":"snapped"}],"loose_ends":[{"strand":{"fiber":"licorice","length":57},"left":1,"right":4}]},"remains":{"holes":[{"spot":{"side":"left","inset":5,"depth":36},"is_torn":false},{"spot":{"side":"left","inset":6,"depth":50},"is_torn":false},{"spot":{"side":"left","inset":5,"depth":60},"is_torn":false},{"spot":{"side":"right","inset":8,"depth":33},"is_torn":false},{"spot":{"side":"right","inset":11,"depth":62},"is_torn":false}],"stitches":[{"pass":{"strand":{"fiber":"licorice","length":45},"left":2,"right":4},"state":"snapped"},{"pass":{"strand":{"fiber":"licorice","length":58},"left":0,"right":3},"state":"snapped"}],"loose_ends":[{"strand":{"fiber":"licorice","length":57},"left":1,"right":4}]},"eggs":0,"outcome":"abandoned"},{"leaf":"almond","moves":[{"pierce":{"side":"left","inset":6,"depth":4}},{"pierce":{"side":"left","inset":6,"depth":16}},{"pierce":{"side":"left","inset":9,"depth":33}},{"pierce":{"side":"left","inset":5,"depth":53}},{"pierce":{"side":"left","inset":10,"depth":60}},{"miss_leaf":{"side":"left","inset":3,"depth":72}},{"pierce":{"side":"right","inset":7,"depth":6}},{"miss_leaf":{"side":"right","inset":9,"depth":19}},{"pierce":{"side":"right","inset":6,"depth":33}},{"miss_leaf":{"side":"right","inset":9,"depth":50}},{"miss_leaf":{"side":"right","inset":11,"depth":67}},{"pierce":{"side":"right","inset":8,"depth":74}},{"thread":{"strand":{"fiber":"noodle","length":62},"left":4,"right":7}},{"tug":[0,{"too_hard":{"snap":0}}]},{"thread":{"strand":{"fiber":"cotton","length":36},"left":4,"right":7}},{"thread":{"strand":{"fiber":"cotton","length":43},"left":3,"right":6}},{"tug":[1,"just_right"]},{"thread":{"strand":{"fiber":"cotton","length":36},"left":2,"right":6}},{"tug":[2,{"too_hard":{"tear":6}}]},{"thread":{"strand":{"fiber":"cotton","length":42},"left":1,"right":5}},{"tug":[3,{"too_hard":{"tear":1}}]},{"thread":{"strand":{"fiber":"cotton","length":36},"left":0,"right":5}},{"tug":[4,"too_weak"]}],"trials":[{"strain":"inspection","damage":[]}],"cradle":{"holes":[{"spot":{"side":"left","inset":6,"depth":4},"is_torn":false},{"spot":{"side":"left","inset":6,"depth":16},"is_torn":true},{"spot":{"side":"left","inset":9,"depth":33},"is_torn":false},{"spot":{"side":"left","inset":5,"depth":53},"is_torn":false},{"spot":{"side":"left","inset":10,"depth":60},"is_torn":false},{"spot":{"side":"right","inset":7,"depth":6},"is_torn":false},{"spot":{"side":"right","inset":6,"depth":33},"is_torn":true},{"spot":{"side":"right","inset":8,"depth":74},"is_torn":false}],"stitches":[{"pass":{"strand":{"fiber":"noodle","length":62},"left":4,"right":7},"state":"snapped"},{"pass":{"strand":{"fiber":"cotton","length":43},"left":3,"right":6},"state":"torn"},{"pass":{"strand":{"fiber":"cotton","length":36},"left":2,"right":6},"state":"torn"},{"pass":{"strand":{"fiber":"cotton","length":42},"left":1,"right":5},"state":"torn"},{"pass":{"strand":{"fiber":"cotton","length":36},"left":0,"right":5},"state":"slack"}],"loose_ends":[{"strand":{"fiber":"cotton","length":36},"left":4,"right":7}]},"remains":{"holes":[{"spot":{"side":"left","inset":6,"depth":4},"is_torn":false},{"spot":{"side":"left","inset":6,"depth":16},"is_torn":true},{"spot":{"side":"left","inset":9,"depth":33},"is_torn":false},{"spot":{"side":"left","inset":5,"depth":53},"is_torn":false},{"spot":{"side":"left","inset":10,"depth":60},"is_torn":false},{"spot":{"side":"right","inset":7,"depth":6},"is_torn":false},{"spot":{"side":"right","inset":6,"depth":33},"is_torn":true},{"spot":{"side":"right","inset":8,"depth":74},"is_torn":false}],"stitches":[{"pass":{"strand":{"fiber":"noodle","length":62},"left":4,"right":7},"state":"snapped"},{"pass":{"strand":{"fiber":"cotton","length":43},"left":3,"right":6},"state":"torn"},{"pass":{"strand":{"fiber":"cotton","length":36},"left":2,"right":6},"state":"torn"},{"pass":{"strand":{"fiber":"cotton","length":42},"left":1,"right":5},"state":"torn"},{"pass":{"strand":{"fiber":"cotton","length":36},"left":0,"right":5},"state":"slack"}],"loose_ends":[{"strand":{"fiber":"cotton","length":36},"left":4,"right":7}]},"eggs":0,"outcome":"abandoned"}],"handovers":[{"turn":3,"final_skills":{"piercing":91,"threading":88,"tightening":94},"gift":"threading"}]}
