£Æñ·æÅ£”Wc§æÅ£”WP…I:\k¨