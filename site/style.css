@import "stet/look";
@import "./styles/page.css";
@import "./styles/field.css";
@import "./styles/cards.css";
@import "./styles/awards.css";
@import "./styles/panel.css";
@import "./styles/dialogs.css";
@import "./styles/small_screens.css";

@palette { color: #b23a2a; gray: warm }

:root {
  --font-heading: Georgia, "Times New Roman", serif;
  --radius: 10px;
  --cream: #fff6e0;
  --linen: #f8efdb;
  --ink: #2e2733;
  --faded: #6b5d52;
  --berry: #b23a2a;
  --darn: #2f6fb3;
  --gold: #f0c04f;
  --navy: #263845;
}
