# What is seen when each pair is mixed. Try your own liquids first, since brands and strengths differ.
liquids: vinegar, baking soda water, red cabbage juice, milk, washing soda water, salt water

vinegar + baking soda water = bubbles
vinegar + washing soda water = bubbles
vinegar + red cabbage juice = pink
vinegar + milk = white clumps

red cabbage juice + baking soda water = blue
red cabbage juice + washing soda water = green
red cabbage juice + milk = purple
red cabbage juice + salt water = purple

milk + baking soda water = white
milk + washing soda water = white
milk + salt water = white

otherwise = no change
