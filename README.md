# recipe-switch

Changes a simulated production line over to a new product. So far, it checks a recipe against the machines' limits.

    stet build -o tmp/recipe-switch
    tmp/recipe-switch examples/line.json examples/lemonade.json
