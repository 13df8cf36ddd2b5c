# factstore
A read-only store of subject, relation and object facts, packed into one image of bytes.
