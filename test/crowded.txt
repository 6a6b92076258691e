+---+---+---+---+---+---+---+---+
|                   |           |
+...+   +...+   +...+   +   +   +
|           |       :           |
+   +---+---+   +   +   +...+---+
|       |           :     o     |
+---+   +   +   +   +   +   +   +
| o     :         o       O     |
+   +   +   +   +   +   +   +   +
|   |   | O       O : o         |
+---+   +   +   +   +---+---+---+
|         o           o         |
+   +   +   +   +---+   +   +---+
|           | O     |   :       |
+   +   +   +   +   +   +   +...+
|           |                   |
+---+---+---+---+---+---+---+---+
