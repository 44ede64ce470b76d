# recipe-switch

Changes a simulated production line over to a new product.

    stet build -o tmp/recipe-switch
    tmp/recipe-switch examples/line.json examples/lemonade.json
