{
  "name": "Greek yogurt 500 g",
  "opening_stock": 60,
  "shelf_life_days": 8,
  "settings": {
    "reorder_level": 24,
    "target_stock": 84,
    "case_size": 12,
    "delivery_delay": 2,
    "ordering_days": ["mon", "wed", "fri"]
  }
}
