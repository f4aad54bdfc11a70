// The first screen.
import ./frame { Shell }

view Home() at "/" in Shell { <h1>"Scent Trials"</h1> }
