import site
import ./views/register { Register }

const config = site.Config { base: "./" }

view Page() { <Register/> }
