import site
import ./views/planner { Planner }

const config = site.Config { base: "./" }

view Page() { <Planner/> }
