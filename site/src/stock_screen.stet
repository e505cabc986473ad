// Where staff post offcuts.
import ./frame { Shell }
import ./offcut_forms { PostForm }

view StockScreen() at "/stock" in Shell {
  <title>"Stock"</title>
  <h1>"Stock"</h1>
  <PostForm/>
}
