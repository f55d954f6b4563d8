bБ╞t▒ў инПБEf*