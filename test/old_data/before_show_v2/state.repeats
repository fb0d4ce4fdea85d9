Oÿ^@ºŒ.aFÅïËV@I+AªzÚQe3UtqR8ã–`ŸzÊ