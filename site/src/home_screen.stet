// The first screen.
import messages { translate }
import ./layout { Heading, Shell }

view HomeScreen() at "/" in Shell { <Heading title={translate("Coming up")}/> }
