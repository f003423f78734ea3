Toffee
To flee!
