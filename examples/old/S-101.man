H KITMAN1 S-101        LEEDS            
K 00001 00001002 L67215 20280930 ive    
K 00002 00001003 L67215 20280930 ive    
K 00003 00001004 L67215 20280930 ive    
K 00004 00001007 L67215 20280930 ive    
K 00005 00001010 L67215 20280930 ive    
K 00006 00001011 L67215 20280930 ive    
K 00007 00001012 L67215 20280930 ive    
K 00008 00001001 L98387 20280331 cebo   
K 00009 00001005 L98387 20280331 cebo   
K 00010 00001006 L98387 20280331 cebo   
K 00011 00001008 L98387 20280331 cebo   
K 00012 00001009 L98387 20280331 cebo   
T 00012 0000027142                      
